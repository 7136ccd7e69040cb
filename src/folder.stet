// The files of one performance.

// The files of one keeper. `folder` is the performance's.
pub data TakeFiles { folder: Path, name: Text }

pub fn TakeFiles.socket(self) -> Path { "{@folder}/takes/{@name}.sock" }
pub fn TakeFiles.log(self) -> Path { "{@folder}/takes/{@name}.log" }
pub fn TakeFiles.ending(self) -> Path { "{@folder}/takes/{@name}.end" }
