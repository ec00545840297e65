// Packs that the tests share.
import ./packs { Pack }

pub const tea = Pack { code: "TEA", name: "Green tea", width: 70, height: 140, depth: 60 }
pub const oats = Pack { code: "OAT", name: "Oats", width: 140, height: 250, depth: 90 }
pub const jam = Pack { code: "JAM", width: 80, height: 110, depth: 80 }
