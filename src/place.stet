// Says how much wax, and how much of each core, there is at the point that a ray has reached.
import ./mesh { MeshFile }
import ./rays { Crossing, ShellId, Tracker }
import ./shells { Shell }

// The model's position among the meshes. The cores follow it.
pub const model = 0

// A winding is how many times something surrounds the point. It's 1 inside a piece, 2 where two
// overlap, and -1 in a fold. A hollow's is -1 too, which cancels that of the piece around it.
pub type Place {
  model_shells: [Shell],
  mesh_windings: List<Int>,
  model_shell_windings: List<Int>,
  pub readonly folds: Int = 0,  // how many of the model's folds the point is in
}

pub fn Place.outside(meshes: [MeshFile]) -> Place {
  model_shells = meshes[model].solid.shells[..]
  Place {
    model_shells,
    mesh_windings: List.filled(meshes.size, 0),
    model_shell_windings: List.filled(model_shells.size, 0),
  }
}

// How many times the point is counted as wax, by the model's pieces less its hollows.
//
// Each fold took 1 from the model's winding, and that's given back here. The fold is blamed for
// that subtraction already, so it mustn't be blamed again, or cost a core the wax of a piece that
// covers the fold.
pub fn Place.wax(self) -> Int { @mesh_windings[model] + @folds }

// How many times a core is subtracted at the point. A core's fold subtracts nothing, and makes up
// for nothing.
pub fn Place.taken_by(self, core: Size) -> Int { max(@mesh_windings[core], 0) }

pub Place is Tracker {
  fn cross(edit self, crossing: Crossing) {
    ShellId { mesh, shell } = crossing.through
    @mesh_windings[mesh] += crossing.inward

    // Each of the model's shells is followed by itself, or a piece that covers a fold would hide
    // it. A hollow's winding is meant to be below 0, so that's no fold.
    if mesh != model or @model_shells[shell].kind == :hollow { return }
    before = @model_shell_windings[shell]
    after = before + crossing.inward
    @model_shell_windings[shell] = after
    @folds += max(-after, 0) - max(-before, 0)
  }

  fn leave(edit self, crossings: [Crossing]) {
    @folds = 0
    for crossing in crossings {
      ShellId { mesh, shell } = crossing.through
      @mesh_windings[mesh] = 0
      if mesh == model { @model_shell_windings[shell] = 0 }
    }
  }
}
