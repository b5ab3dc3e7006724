import ./helpers { cut_of }

fn grooves(drive: Str, thread: Str, count: Size) -> List<Int?> {
  List.filled_by(count, pitches => cut_of(drive, thread).groove_after(natural(pitches)))
}

expect grooves("6mm", "1.5mm", 3) == [0, 0, 0]
expect grooves("6mm", "4mm", 4) == [0, none, 0, none]
expect grooves("6mm", "2mm:4", 5) == [0, 3, 2, 1, 0]
expect grooves("8tpi", "3.175mm", 2) == [0, 0]

// A metric thread on an inch screw only comes round after a multiple of 127 mm.
expect grooves("8tpi", "1mm", 41).count(groove => groove is not none) == 2
expect cut_of("8tpi", "1mm").groove_after(natural(40)) == 0

// No offset is small enough to ignore.
expect grooves("6mm", "1.5000000000000000000000001mm", 2) == [0, none]
