test "with no picture named, the sets go round the gallery from the seed's" (seed: Int) {
  names = Subject.all.map(subject => subject.name).sorted()
  expect gallery_from(seed).map(subject => subject.name)
    == List.filled_by(8, index => names[(seed.floor_mod(8) + index) % 8])
}
