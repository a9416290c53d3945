// The six hillsides. Each brings in one new creature or one new difficulty.
import random
import ./game { Game }
import ./pieces { Piece }
import ./score { Targets }
import ./sketch { read_sketch }

pub table Hillside | title: Str           | two_stars: Int | three_stars: Int {
  first_fold       | "First Fold"         | 105            | 113
  vicuna_pass      | "Vicuña Pass"        | 135            | 146
  viscacha_rocks   | "Viscacha Rocks"     | 210            | 230
  fox_country      | "Fox Country"        | 195            | 212
  dry_season       | "Dry Season"         | 210            | 230
  whole_mountain   | "The Whole Mountain" | 275            | 300
}

pub fn Hillside.targets(self) -> Targets {
  Targets { two_stars: @two_stars, three_stars: @three_stars }
}

pub fn Hillside.next(self) -> Hillside? { Hillside.all.get(Int(self) + 1) }

// The pieces come in the order they're written below, unless there's a seed to shuffle them by.
pub fn Hillside.deal(self, seed: u32? = none) -> Game {
  var pieces = recipes(self).words().list().map(recipe => Piece(recipe))
  if seed is some(number) {
    var generator = random.new(number)
    generator.shuffle(edit pieces)
  }

  Game(read_sketch(sketch(self)), pieces)
}

pub table story(hillside: Hillside) -> Str {
  :first_fold     => "Lay your pieces on the map to ring the five alpacas, with a pool and five tufts of grass inside. Leave a stile for the herder, and a ditch for the vicuñas to leap."
  :vicuna_pass    => "Two herds graze the only way between two bands of vicuñas. Crags make free walls, but keep the pass open."
  :viscacha_rocks => "Viscachas can't leap a ditch or climb a stile. A creep hole is all the door they need."
  :fox_country    => "A ditch lets the fox in too. Wall round the fold itself, with a gate out to the pasture, and the herd sleeps safe."
  :dry_season     => "Only three pools are left, and the herds want them all. Everyone else will need a door to drink."
  :whole_mountain => "Four herds, two herders and all their wild neighbors share one mountainside."
}

table recipes(hillside: Hillside) -> Str {
  :first_fold     => "ww>w w>s www d>d ww w>w"
  :vicuna_pass    => "www w>d ws ww>w dd w>w w>s wdw w>w>w d"
  :viscacha_rocks => "wc w>w>w ws d>d www w>c ww>s wd w>w wcw s dd ww>w"
  :fox_country    => "w>g dd>d w>s>w ddd wc d>l g>w ww w>s dd c d>d"
  :dry_season     => "ww>w wl w>s dd www w>c>w d>d ws w>g wdw w>w c s ww w>d>w w>l w>s"
  :whole_mountain => "ww>w d>d w>s wcw ddd w>g w>w>w ws d>l www dd>d c>w w>s g>w wd w>w<w s ww c w>w"
}

fn sketch(hillside: Hillside) -> Str {
  match hillside {
    :first_fold => """
      ^ ^ . , , . . , . ^ ^
      ^ , ,V, . . , , ; ~ ^
      . , . . , , . . , ~ ;
      , . . , ;5, , . . , ,
      , , . . ~ , . . .H. ,
      ; ; , . . . , , . , .
      ^ ; , . , ; , . . ^ ,
      """
    :vicuna_pass => """
      , . ^ ^ ^ ^ ^ ^ . , ,
      ,V, . ^ ~ ; , ^ . ; ~
      ; , . . ; ,6. . . , ;
      ~ ; , . . . , , . . ,
      ~ , . . . , ,4; . ,V,
      , . .H. ^ . ~ , ^ . ,
      . , . ^ ^ ^ ^ ^ ^ ^ .
      """
    :viscacha_rocks => """
      ^ .S^ . , , . ^ ^ ,V,
      . . , ;4, . . ~ ; . ,
      , . ~ , . . , ; ,6. ^
      , , . . . .H. . , . .
      ; ,V. ^ . . . . . ^ .S
      ~ ; . ^ , ,5; , . . ^
      ~ ~ , . ^ ; ~ . , , .
      """
    :fox_country => """
      , ,V, . ^ ^ . . , .F^
      ; , . . . ^ , ; ~ . .
      . ,6; , . . , ; , . ,
      . , ; ~ . . . ,7, . ,
      ^ . , ; . .H. . . ^ .
      ^ .S. . . . . , . ; ,V
      ^ ^ . , , ^ , ; ~ ~ ;
      """
    :dry_season => """
      ^ . . , . . ^ ^ . ,V.
      . , ;5, . . . , , . .
      . , ~ . . .S^ ; ~ , .
      . . , . . . . ,5, . ^
      ,V. . . , , . . . . .
      , ^ . , ~ ,4, . .H. .
      .F^ ^ . , . . ^ . . ,
      """
    :whole_mountain => """
      ^ ~ ; , . ,V. ^ , ; ~
      ^ ; ,6. . , . . ,5, ^
      . , . .H. ^ .S. . . .
      .F. . . ; ~ ^ . . . ,V
      , . , . , ; . .H. , ,
      . ,4; . . . . . ;7, ;
      ^ , ~ ^ .S^ . , ; ~ ^
      """
  }
}
