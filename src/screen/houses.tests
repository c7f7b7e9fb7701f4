// Houses that several of the screen's tests type in.
import ../keys { to }
import ./sitting { Sitting }

// The example, once both of its suggestions are taken.
pub const settled = "xss"

// Fills in the first board, as README.md does. Ann starts in the Suite, but Bo wants it more.
pub const three_friends =
  "900\rSuite\rLoft\rNook\r" + "Ann\r400\r400\r100\rBo\r600\r200\r100\rCy\r400\r300\r200\r"

// Ann is in Master, and Bob and Cy fill Twin.
pub fn twin_house() -> Sitting {
  Sitting.after(
    "{to(4, 2)}2\r{to(0, 3)}-1,250\rMaster\rTwin\rAnn\r700\r300\rBob\r500\r350\rCy\r460\r400\r"
  )
}

// Ann is in Master, Bob is in Garden, and Loft is empty. Each argument types a guest's values.
pub fn spare_loft(ann: Str, bob: Str) -> Sitting {
  Sitting.after("{to(3, 0)}-1,000\rMaster\rGarden\rLoft\rAnn\r{ann}\rBob\r{bob}\r")
}
