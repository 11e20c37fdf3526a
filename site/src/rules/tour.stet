// The cities of her tour, each harder than the last in some way.

// `yaw` and `tilt` are how she faces, and `mannequin_yaw` is how the mannequin does.
pub table City | label: Str | bends: Int | yaw: F64 | tilt: F64 | mannequin_yaw: F64
    | free_peeks: Int {
  paris    | "Paris"    | 3 | 35.0  | 0.0   | -55.0  | 1
  vienna   | "Vienna"   | 3 | 40.0  | 0.0   | 130.0  | 1
  prague   | "Prague"   | 4 | 35.0  | 0.0   | -145.0 | 1
  venice   | "Venice"   | 4 | 145.0 | 0.0   | -35.0  | 1
  istanbul | "Istanbul" | 6 | 140.0 | 0.0   | 50.0   | 2
  cairo    | "Cairo"    | 4 | 45.0  | -90.0 | -45.0  | 2
  kyoto    | "Kyoto"    | 4 | 145.0 | 180.0 | 55.0   | 2
  new_york | "New York" | 7 | 150.0 | 180.0 | 60.0   | 3
}

pub table billing(city: City) -> Str {
  :paris    => "Opening night. The mannequin stands a quarter turn from her."
  :vienna   => "The mannequin has turned its back on you."
  :prague   => "They face opposite ways. Mind her left and right."
  :venice   => "Tonight she plays with her back to the house."
  :istanbul => "Only one joint stays straight. Which?"
  :cairo    => "She begins this one lying on her back."
  :kyoto    => "She goes into the trunk upside down."
  :new_york => "The grand finale: every joint bent, and upside down."
}

pub fn City.next(self) -> City? { City.all.get(Int(self) + 1) }
