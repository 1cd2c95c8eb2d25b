// The drawings that a term can be given. They're memory aids, and the words on a card decide.
import json { Json }
import ./description { Part }

// Each is two SVG paths round the middle of the palm: the fingers that stand out from it, and those
// that lie in front of it.
pub table Hand | label: Str             | behind: Str                       | in_front: Str {
  fist         | "Fist"                 | ""                                | "M-12-11V0M-4-12V0M4-12V0M12-10V0M-15 16-12 9H2"
  thumb        | "Thumb out"            | "M-13 12-24 0-26-14"              | "M-12-11V2M-4-12V3M4-12V3M12-10V2"
  flat         | "Flat hand"            | "M-12-6V-34M-4-6V-38M4-6V-35M12-6V-28M-13 15-21 4V-8" | ""
  spread       | "Spread hand"          | "M-12-6-21-32M-4-6-6-38M4-6 9-36M12-4 23-26M-13 14-31 0" | ""
  index        | "Index finger"         | "M-12-6V-36"                      | "M-4-12V0M4-12V0M12-10V0M-15 16-12 9H0"
  hook         | "Hooked finger"        | "M-12-6V-24Q-14-32-24-27"         | "M-4-12V0M4-12V0M12-10V0M-15 16-12 9H0"
  two          | "Two fingers together" | "M-12-6V-35M-4-6V-38"             | "M4-12V0M12-10V0M-15 16-12 9H2"
  vee          | "Letter V"             | "M-12-6-19-34M-4-6 2-37"          | "M4-12V0M12-10V0M-15 16-12 9H2"
  three        | "Three fingers"        | "M-12-6-20-33M-4-6V-38M4-6 12-34" | "M12-10V0M-15 16-10 9H6"
  ell          | "Letter L"             | "M-12-6V-36M-13 13H-34"           | "M-4-12V2M4-12V2M12-10V2"
  wye          | "Letter Y"             | "M12-5 24-27M-13 13-32-2"         | "M-12-11V2M-4-12V3M4-12V3"
  little       | "Little finger"        | "M12-6V-31"                       | "M-12-11V0M-4-12V0M4-12V0M-15 16-12 9H0"
  claw         | "Claw"                 | "M-12-6-20-20-15-28M-4-6-7-24-1-31M4-6 6-22 12-28M12-4 19-16 25-19M-13 14-28 5-28-5" | ""
  curve        | "Letter C"             | "M12-6Q10-34-20-29M6-6Q5-28-22-24M0-6Q0-21-24-18M-4 15Q-16 17-26 8" | ""
  ring         | "Letter O"             | "M12-6Q10-34-14-28Q-24-25-27-14M5-6Q4-27-13-23Q-23-19-26-9M-4 15Q-24 15-26-1" | ""
}

// These are seen from the side, where the palm is narrow.
pub fn Hand.is_in_profile(self) -> Bool { self is :curve | :ring }

// These are points on the figure in views/sketch.stet.
pub table Spot | label: Str             | x: Int | y: Int {
  forehead     | "Forehead"             | 60     | 28
  temple       | "Temple"               | 83     | 35
  eye          | "Beside the eye"       | 81     | 46
  ear          | "Ear"                  | 89     | 51
  nose         | "Nose"                 | 60     | 54
  cheek        | "Cheek"                | 78     | 60
  mouth        | "Mouth"                | 60     | 66
  chin         | "Chin"                 | 60     | 82
  neck         | "Neck"                 | 60     | 91
  shoulder     | "Shoulder"             | 95     | 102
  chest        | "Chest"                | 60     | 106
  space        | "In front of the body" | 112    | 88
}

// Each is an arrow, drawn round the origin.
pub table Motion | label: Str         | arrow: Str {
  still          | "Held still"       | "M-5-10V10M5-10V10"
  taps           | "Taps twice"       | "M14-7H-10M-4-13-10-7-4-1M14 9H-10M-4 3-10 9-4 15M-16-14V16"
  circle         | "Circles"          | "M9-10A13 13 0 1 0 13 2M1-8 9-10 8-18"
  outward        | "Arcs outward"     | "M-15 9Q-4-18 14 4M6 3 14 4 15-5"
  up             | "Rises"            | "M0 16V-16M-8-8 0-16 8-8"
  down           | "Slides down"      | "M0-16V16M-8 8 0 16 8 8"
  sideways       | "Side to side"     | "M-16 0H16M-9-7-16 0-9 7M9-7 16 0 9 7"
  squeeze        | "Opens and closes" | "M0-18V-5M-6-11 0-5 6-11M0 18V5M-6 11 0 5 6 11"
  twist          | "Twists"           | "M0-17V17M-7-5C-20-1-14 7 0 7S20-1 8-5M11 1 8-5 15-8"
  wave           | "Waves"            | "M-17 2Q-13-12-8 0T1 0T10 0H17M11-6 17 0 11 6"
}

pub table Face | label: Str      | brows: Str                             | mouth: Str {
  neutral      | "Neutral"       | "M44 38Q49 36 54 38M66 38Q71 36 76 38" | "M53 66Q60 68 67 66"
  smile        | "Smile"         | "M44 38Q49 35 54 38M66 38Q71 35 76 38" | "M50 63Q60 73 70 63"
  sad          | "Sad face"      | "M44 40 54 36M66 36 76 40"             | "M52 69Q60 61 68 69"
  raised       | "Raised brows"  | "M43 35Q49 29 55 34M65 34Q71 29 77 35" | "M56 66A4 5 0 1 0 64 66A4 5 0 1 0 56 66"
  frown        | "Frown"         | "M44 35 55 41M65 41 76 35"             | "M53 68Q60 65 67 68"
  puffed       | "Puffed cheeks" | "M44 38H54M66 38H76"                   | "M57 66H63M49 57Q54 64 49 71M71 57Q66 64 71 71"
  pursed       | "Pursed lips"   | "M44 38H54M66 38H76"                   | "M58 61Q66 63 59 66Q66 69 58 71"
}

pub type Picture = hand(Hand) | spot(Spot) | motion(Motion) | face(Face)
pub Picture is Json

pub fn Picture.label(self) -> Str {
  match self {
    :hand(hand) => hand.label
    :spot(spot) => spot.label
    :motion(motion) => motion.label
    :face(face) => face.label
  }
}

pub fn choices(part: Part) -> List<Picture> {
  match part {
    :meaning => []
    :handshape => Hand.all.map(hand => Picture.hand(hand))
    :location => Spot.all.map(spot => Picture.spot(spot))
    :movement => Motion.all.map(motion => Picture.motion(motion))
    :expression => Face.all.map(face => Picture.face(face))
  }
}
