// The people, names and sights that a world is dressed in.

pub table Merchant | title: Str | trade: Str {
  oda              | "Oda"      | "salt carrier"
  bram             | "Bram"     | "wool factor"
  yusra            | "Yusra"    | "spice dealer"
  piet             | "Piet"     | "tinker"
  ilse             | "Ilse"     | "amber trader"
  cosimo           | "Cosimo"   | "wine seller"
}

pub table Landmark | noun: Str {
  tower            | "watchtower"
  dome             | "dome"
  windmill         | "windmill"
  spire            | "spire"
  gate             | "gatehouse"
}

pub type Paint = red | blue | gold

// What a town is known by. No two real towns look alike, so a sharp eye can spot a doubled one.
pub data Look { landmark: Landmark, paint: Paint }

pub fn Look.words(self) -> Text { "{@paint.name} {@landmark.noun}" }

pub fn all_looks() -> List<Look> {
  Landmark.all.flat_map(landmark => Paint.all.map(paint => Look { landmark, paint }))
}

pub fn town_names() -> List<Text> {
  names = """
    Aldmere Ansk Belisar Brannock Calder Corvo Dunmarrow Durazzo Elsin Eskel Farrow Fenwick
    Galata Grayle Halm Hesper Ilmen Istra Jorvale Kessock Korda Lindow Lusk Marend Mirefield
    Nerevo Norrow Orsova Ottery Pell Quarn Ravello Rushey Sarn Selvage Tamsk Thole Ulver Vantry
    Velm Wick Wendle Yarrow Zembla
    """
  names.words().list().map(name => "{name}")
}
