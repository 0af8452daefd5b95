// The rules by which reads are forecast. They're part of the format, so a file has to be unpacked
// by those that it was packed by.
//
// In the first edition, every pixel has the same say in what its band expects. That's only kept to
// read old files.

pub type Edition = first | second
