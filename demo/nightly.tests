import system { FakeDisk }
import ../tests/foreign { Save }

with Fs, Disk, FileInfo, FileControl = FakeDisk.new()

fn night(number: Int) -> List<Star> {
  var rng = random.new(number)
  List.filled_by(300, i => sky.observe(number * 300 + i, edit rng))
}

test "three nightly jobs give the file that one long run would" {
  var file = GridFile.new()
  for number in 0..3 {
    add_night("stars.grid", night(number))
    for star in night(number) { expect file.insert(star) }
  }

  expect io.read("stars.grid") == file.save()
}

test "a save that's refused is left as it was" {
  io.save("stars.csv", "id,color,brightness")
  expect add_night("stars.csv", night(0)) fails stargrid.BadSave.not_a_star_file
  expect io.read_text("stars.csv") == "id,color,brightness"

  huge = Save { capacity: 1 << 56, stars: 0, pages: 1, outline: [:region([])] }.bytes()
  io.save("huge.grid", huge)
  expect add_night("huge.grid", night(0)) fails TooLarge {}
  expect io.read("huge.grid") == huge
}
