solid pyramid
  facet normal 0 0 0
    outer loop
      vertex -60 -60 0
      vertex 60 60 0
      vertex 60 -60 0
    endloop
  endfacet
  facet normal 0 0 0
    outer loop
      vertex -60 -60 0
      vertex -60 60 0
      vertex 60 60 0
    endloop
  endfacet
  facet normal 0 0 0
    outer loop
      vertex -60 -60 0
      vertex 60 -60 0
      vertex 0 0 150
    endloop
  endfacet
  facet normal 0 0 0
    outer loop
      vertex 60 -60 0
      vertex 60 60 0
      vertex 0 0 150
    endloop
  endfacet
  facet normal 0 0 0
    outer loop
      vertex 60 60 0
      vertex -60 60 0
      vertex 0 0 150
    endloop
  endfacet
  facet normal 0 0 0
    outer loop
      vertex -60 60 0
      vertex -60 -60 0
      vertex 0 0 150
    endloop
  endfacet
endsolid pyramid
