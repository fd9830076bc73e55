// Only the secret and the barbers' signs get pure ink, so that they stand out from the street.
pub const ink = "#14110f"
pub const soot = "#3b3742"
pub const slate = "#77788a"
pub const paper = "#f8efdb"
pub const vermilion = "#cf3a22"
pub const gold = "#eab040"
pub const indigo = "#35588a"
pub const jade = "#3f8672"
pub const plum = "#80466b"
pub const timber = "#80512f"
pub const skin = "#f1cda2"
