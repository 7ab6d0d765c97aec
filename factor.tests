test Factor.is_symmetric {
  Factor.run(4)               => true
  Factor.listed([0])          => true
  Factor.listed([0, 2, 2, 4]) => true
  Factor.listed([0, 0, 2, 4]) => false
  Factor.listed([0, 1, 4])    => false
}
