import ../terrarium/plan { Material }

// Each channel runs from 0 to 255.
pub data Color { red: F64, green: F64, blue: F64 }
pub Color is vector

pub fn rgb(red: Int, green: Int, blue: Int) -> Color {
  Color { red: F64(red), green: F64(green), blue: F64(blue) }
}

pub fn Color.mix(self, other: Color, share: F64) -> Color { self + (other - self) * share }

pub fn Color.lit_by(self, light: Color) -> Color {
  Color { red: @red * light.red, green: @green * light.green, blue: @blue * light.blue } / 255.0
}

pub fn Color.css(self) -> Text { "rgb({channel(@red)},{channel(@green)},{channel(@blue)})" }

fn channel(level: F64) -> Int { level.to_int_clamped(0, 255) }

pub table color_of(material: Material) -> Color {
  :soil    => rgb(140, 98, 66)
  :rock    => rgb(158, 152, 148)
  :branch  => rgb(196, 160, 118)
  :log     => rgb(164, 110, 68)
  :bark    => rgb(184, 122, 76)
  :leaf    => rgb(84, 174, 78)
  :stem    => rgb(136, 178, 80)
  :vine    => rgb(150, 156, 78)
  :coconut => rgb(150, 92, 58)
  :dish    => rgb(226, 130, 92)
  :water   => rgb(70, 186, 214)
  :pane    => rgb(160, 236, 224)
  :glass   => rgb(150, 214, 218)
  :lid     => rgb(150, 164, 176)
}

expect rgb(200, 100, 0).lit_by(rgb(510, 51, 255)).css() == "rgb(255,20,0)"
