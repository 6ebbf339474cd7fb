solid core
  facet normal 0 0 0
    outer loop
      vertex -50 -50 0
      vertex 50 50 0
      vertex 50 -50 0
    endloop
  endfacet
  facet normal 0 0 0
    outer loop
      vertex -50 -50 0
      vertex -50 50 0
      vertex 50 50 0
    endloop
  endfacet
  facet normal 0 0 0
    outer loop
      vertex -50 -50 0
      vertex 50 -50 0
      vertex 0 0 125
    endloop
  endfacet
  facet normal 0 0 0
    outer loop
      vertex 50 -50 0
      vertex 50 50 0
      vertex 0 0 125
    endloop
  endfacet
  facet normal 0 0 0
    outer loop
      vertex 50 50 0
      vertex -50 50 0
      vertex 0 0 125
    endloop
  endfacet
  facet normal 0 0 0
    outer loop
      vertex -50 50 0
      vertex -50 -50 0
      vertex 0 0 125
    endloop
  endfacet
endsolid core
