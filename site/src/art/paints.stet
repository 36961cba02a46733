import ../rules/look { Plumage }

pub const black: Literal = "#26221f"
pub const cream: Literal = "#f6ebd0"
pub const gold: Literal = "#f4bb24"
pub const scarlet: Literal = "#d6352b"

pub data Coat { back: Literal, wing: Literal, light: Literal }

pub table coat_of(plumage: Plumage) -> Coat {
  :sandy  => Coat { back: "#d3b27a", wing: "#a4824f", light: "#e8d3a6" }
  :russet => Coat { back: "#b9602f", wing: "#833c1f", light: "#dc9660" }
  :green  => Coat { back: "#6c9a4c", wing: "#3f6b3c", light: "#a8c678" }
  :blue   => Coat { back: "#5193bf", wing: "#2c5f8c", light: "#9bc6de" }
  :violet => Coat { back: "#946bb0", wing: "#61427f", light: "#c4a5d6" }
  :pink   => Coat { back: "#ee9ba4", wing: "#c95f78", light: "#f8c9c8" }
}
