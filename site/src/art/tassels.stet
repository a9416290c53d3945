// Herders tell their alpacas apart by tassels of colored wool, and so does the page.
pub table Tassel | label: Str    | color: Literal {
  red            | "Red herd"    | "#c8324f"
  blue           | "Blue herd"   | "#2f62c0"
  purple         | "Purple herd" | "#8443b8"
  orange         | "Orange herd" | "#c25a00"
}

// `herd` is a herd's place among those on its hillside.
pub fn tassel_of(herd: Int) -> Tassel { Tassel.all[herd] }
