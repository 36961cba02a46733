import ./art/portrait { portrait }
import ./rules/look { Look, Part }
import ./ui/drawing { Drawing }

// Between them, the first dozen samples show every feature.
fn sample(number: Int) -> Look {
  var look = Look {}
  for part in Part.all {
    forms = part.forms()
    look.gain(forms[(number + Int(part) * (1 + number / 6)) % forms.size])
  }

  look
}

view Page() {
  <main>
    for number in 0..12 {
      <svg viewBox="-160 -270 320 280" width="310">
        <Drawing shapes={portrait(sample(number))}/>
      </svg>
    }
  </main>
}
