// A core, which is given as a mesh or as a bare volume.
import ./mesh { MeshFile }
import ./quantities { CoreVolume }
import ./volume { Volume }

pub type Core = meshed(MeshFile) | given(CoreVolume)

pub spec fn specks_of(core: Core) -> Int {
  match core {
    :meshed(file) => file.solid.volume.value()
    :given(amount) => amount.cubic_units * 6_000_000_000_000_000_000
  }
}

pub fn Core.volume(self) -> Volume {
  claim result.value() == specks_of(self)

  match self {
    :meshed(file) => file.solid.volume
    :given(core) => volume.from_billionths(core.cubic_units)
  }
}
