// The files in demo/, which README.md shows. This river shares most of its names with the one in
// sample.tests, but it's longer and has just one fork, so check which of them a test names.
//
//     source --2500-- weir --1400-- fork --800-- mill --1200-- quay    Alder
//                                  /
//    spring --900-- otter-pool --600                                   Otter Brook

pub const map: Str = embed "../demo/river.csv"
pub const log: Str = embed "../demo/walks.log"

// The report on 2027-01-09, with `--top 3`.
pub const report: Str = embed "../demo/report.txt"
