// What the cooperative will put up with. A network that's exactly at a limit passes.
import ./network { Tenths }

pub type Percent = Tenths where 0 <= it <= 100
pub type Multiple = Tenths where 1 <= it <= 100

pub data Limits {
  drop: Percent = 6,  // How much of the generator's voltage a house may lose.
  fault: Multiple = 3,  // How many times its rating a fuse needs, to blow promptly.
  imbalance: Percent = 20,  // How far a phase's load at the generator may be from the average.
  gap: Percent = 5,  // How much of the generator's voltage may separate two phases at a pole.
}
