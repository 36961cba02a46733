// The parts of the head, which is a circle of radius 20 around the origin.
import ../rules/look { Bill, Crest, Face }
import ./paints { Coat, black, gold, scarlet }
import ./shapes { Frame, Point, Shape, circle, hairline, outlined, patch, white }

// The outline of a bill, the line where it opens, and its color.
table bill_drawing(form: Bill) -> (Str, Str, Literal) {
  :fine     => ("M17 -3.5 L32 .5 L18 3.5Z", "M15 1 L30 .5", "#4a423c")
  :cone     => ("M14 -11 Q30 -9 40 2 Q29 11 14 11 Q18 0 14 -11Z", "M15 4 L22 1 L40 2", "#ecd2b4")
  :hooked   => (
    "M14 -12 C30 -17 43 -4 37 16 Q35 8 30 6 Q26 13 15 10 Q19 -2 14 -12Z",
    "M16 3 Q24 2 30 6",
    "#9aa1a6",
  )
  :huge     => (
    "M12 -16 C40 -24 72 -16 82 11 C66 5 40 15 14 13 Q19 -2 12 -16Z",
    "M16 1 Q56 -7 82 11",
    "#f08a33",
  )
  :sickle   => ("M17 -5 C42 -9 62 4 69 30 C58 10 42 2 18 4Z", "M15 0 Q36 -3 50 4", "#4a423c")
  :dagger   => ("M15 -8 Q45 -6 72 2 Q44 8 16 7 Q19 0 15 -8Z", "M14 1 L70 2", gold)
  :probe    => ("M17 -4 L88 13 L87.5 15 L18 4Z", "M15 0 L50 6", scarlet)
  :upturned => ("M17 -4 C42 4 62 2 80 -17 C66 7 42 10 18 4Z", "M15 0 Q34 5 50 3", "#4a423c")
  :spoon    => (
    "M16 -6 C34 -2 46 3 56 2 C64 -4 80 0 80 10 C80 20 62 21 55 12 C44 8 32 7 17 6Z",
    "M15 1 Q44 4 57 8 Q68 17 79 13",
    "#8c8f8a",
  )
  :flat     => ("M14 -10 C24 -4 32 0 46 -1 Q55 1 50 7 Q34 11 15 9 Q19 0 14 -10Z", "M15 4 Q34 7 51 4", "#eda23c")
}

pub fn bill(form: Bill) -> List<Shape> {
  (outline, gape, color) = bill_drawing(form)
  [outlined(outline, color), hairline(gape)]
}

pub fn face(form: Face) -> List<Shape> {
  eye: List<Shape> = [
    patch(circle(6.0, -5.0, 4.0), "#c9a45c"),
    patch(circle(6.0, -5.0, 3.2), black),
    patch(circle(7.1, -6.2, 1.0), white),
  ]

  face_marking(form) + eye
}

table face_marking(form: Face) -> List<Shape> {
  :mask       => [patch("M17 -10 C6 -15 -8 -12 -20 3 C-8 5 6 4 19.5 1Z", black)]
  :spectacles => [outlined(circle(6.0, -5.0, 8.2), white)]
  :cheek      => [outlined("M11 3 C4 2 -3 0 -9 -4 C-19 2 -14 14 -5 14 C3 14 8 9 11 3Z", white)]
  :plain      => []
}

pub fn crest(form: Crest, coat: Coat) -> List<Shape> {
  match form {
    :spike => [
      outlined(
        "M13 -14 Q10 -34 -2 -47 Q0 -38 -3 -32 Q-8 -42 -19 -46 Q-13 -36 -14 -28 Q-21 -34 -32 -34"
          + " Q-20 -24 -18 -6Z",
        coat.wing,
      ),
    ]
    :plumes => [
      outlined("M-12 -10 C-30 -16 -46 -12 -60 2 C-44 -5 -30 -8 -14 -3Z", coat.light),
      outlined("M4 -19 C-20 -31 -48 -28 -70 -13 C-48 -21 -28 -20 -12 -11Z", white),
    ]
    :fan => [-88.0, -66.0, -44.0, -22.0, 0.0, 22.0].flat_map(degrees => fan_feather(degrees, coat))
    :curl => [
      outlined(
        "M-1 -18 C-9 -36 0 -52 14 -49 C25 -46 23 -33 14 -34 C8 -35 11 -42 7 -42 C0 -41 1 -30 5 -18Z",
        coat.wing,
      ),
    ]
    :bare => []
  }
}

fn fan_feather(degrees: F64, coat: Coat) -> List<Shape> {
  Frame { origin: Point(0.0, -5.0), degrees }.place([
    outlined("M-2 -10 L-6 -35 Q0 -48 6 -35 L2 -10Z", coat.light),
    patch("M-5.6 -33 L-6 -35 Q0 -48 6 -35 L5.6 -33Z", coat.wing),
  ])
}
