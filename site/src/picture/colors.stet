import ../rules/recipe { Recipe }

// A dish's dough runs from `light` to `shade`. Its lumps are drawn in `lump`, edged with `crease`.
pub data Colors { light: Text, base: Text, shade: Text, crease: Text, lump: Text, soup: Text }

pub table colors_of(recipe: Recipe) -> Colors {
  :cassava => Colors { light: "#fff3c8", base: "#f5dc94", shade: "#d6ac5a", crease: "#a9782e", lump: "#d99a35", soup: "#d2401a" }
  :yam     => Colors { light: "#fffdf4", base: "#f2ead3", shade: "#cdbd96", crease: "#96805a", lump: "#c7a369", soup: "#cf7428" }
  :cocoyam => Colors { light: "#f3e6e6", base: "#dcc6cc", shade: "#ac8e9d", crease: "#74546b", lump: "#a2749a", soup: "#a82c12" }
}
