// The six near hillsides. Each brings in one new creature or one new difficulty.
import ./grid { Corner }
import ./layout { Layout, PlannedPiece }
import ./pieces { Piece, Placement, Pose, Turns }
import ./score { Targets }
import ./sketch { read_sketch }

pub table Near   | title: Str           | two_stars: Int | three_stars: Int {
  first_fold     | "First Fold"         | 105            | 113
  vicuna_pass    | "Vicuña Pass"        | 135            | 146
  viscacha_rocks | "Viscacha Rocks"     | 210            | 230
  fox_country    | "Fox Country"        | 195            | 212
  dry_season     | "Dry Season"         | 210            | 230
  whole_mountain | "The Whole Mountain" | 275            | 300
}

pub fn Near.targets(self) -> Targets {
  Targets { two_stars: @two_stars, three_stars: @three_stars }
}

pub fn Near.layout(self) -> Layout {
  placements = plan(self).words().list().map(read_placement)
  pieces = recipes(self).words().list().map(recipe => Piece(recipe))
  Layout {
    highland: read_sketch(sketch(self)),
    plan: List.filled_by(pieces.size, i => PlannedPiece {
      piece: pieces[i],
      placement: placements[i],
    }),
  }
}

fn read_placement(word: Str) -> Placement? {
  if word == "-" { return none }

  numbers = word.split(',').list().filter_map(part => part.to_int())
  pose = Pose { turns: Turns(numbers[2]), is_flipped: word.ends_with("f") }
  Placement { top_left: Corner { x: numbers[0], y: numbers[1] }, pose }
}

pub table story(hillside: Near) -> Str {
  :first_fold     => "Lay your pieces on the map to ring the five alpacas, with a pool and five tufts of grass inside. Leave a stile for the herder, and a ditch for the vicuñas to leap."
  :vicuna_pass    => "Two herds graze the only way between two bands of vicuñas. Crags make free walls, but keep the pass open."
  :viscacha_rocks => "Viscachas can't leap a ditch or climb a stile. A creep hole is all the door they need."
  :fox_country    => "A ditch lets the fox in too. Wall round the fold itself, with a gate out to the pasture, and the herd sleeps safe."
  :dry_season     => "Only three pools are left, and the herds want them all. Everyone else will need a door to drink."
  :whole_mountain => "Four herds, two herders and all their wild neighbors share one mountainside."
}

table recipes(hillside: Near) -> Str {
  :first_fold     => "ww>w w>s www d>d ww w>w"
  :vicuna_pass    => "www w>d ws ww>w dd w>w w>s wdw w>w>w d"
  :viscacha_rocks => "wc w>w>w ws d>d www w>c ww>s wd w>w wcw s dd ww>w"
  :fox_country    => "w>g dd>d w>s>w ddd wc d>l g>w ww w>s dd c d>d"
  :dry_season     => "ww>w wl w>s dd www w>c>w d>d ws w>g wdw w>w c s ww w>d>w w>l w>s"
  :whole_mountain => "ww>w d>d w>s wcw ddd w>g w>w>w ws d>l www dd>d c>w w>s g>w wd w>w<w s ww c w>w"
}

// Each word says where a piece goes, as "x,y,turns" with ",f" for a flip, or is "-" to discard it.
// test/motion.py reads these rows from this file.
table plan(hillside: Near) -> Str {
  :first_fold     => "4,2,0 4,4,2,f 4,2,1,f 5,3,2,f - -"
  :vicuna_pass    => "- 4,2,3,f 6,4,1,f 8,4,3 - - 5,2,1 5,4,2,f 6,2,1,f -"
  :viscacha_rocks => "7,3,0 6,0,2,f 6,1,3,f 6,6,2,f 9,0,1 6,5,1,f 5,5,3 3,1,0,f 5,6,1 2,1,1 4,1,1,f 6,3,0,f 2,2,2,f"
  :fox_country    => "7,2,1 2,3,2 7,3,1 6,1,0,f 2,2,0 8,1,2,f 1,2,1,f - 1,2,3,f 4,2,3,f 7,3,3,f 6,2,3,f"
  :dry_season     => "1,1,3,f 8,4,2 2,2,2,f 4,6,2 3,4,0 3,1,2,f - 6,4,3,f 7,3,0 7,2,0,f 3,4,1 7,3,0 10,2,1 1,1,0 7,4,1,f 3,5,3,f 7,3,3,f"
  :whole_mountain => "9,0,0 8,0,1,f 1,5,3 8,2,2 1,0,0,f 2,5,0 8,5,2,f 1,2,2,f 10,4,1,f 1,7,2,f 8,3,2 3,0,1,f 7,4,2,f 8,5,0,f 11,5,1,f 8,6,0 8,1,1,f - 3,5,1 3,1,0,f"
}

fn sketch(hillside: Near) -> Str {
  match hillside {
    :first_fold => """
      ^ ^ . , , . . , . ^ ^
      ^ , ,V, . . , , ; ~ ^
      . , . . , , . . , ~ ;
      , . . , ;5, , . . , ,
      , , . . ~ , . . .H. ,
      ; ; , . . . , , . , .
      ^ ; , . , ; , . . ^ ,
      """
    :vicuna_pass => """
      , . ^ ^ ^ ^ ^ ^ . , ,
      ,V, . ^ ~ ; , ^ . ; ~
      ; , . . ; ,6. . . , ;
      ~ ; , . . . , , . . ,
      ~ , . . . , ,4; . ,V,
      , . .H. ^ . ~ , ^ . ,
      . , . ^ ^ ^ ^ ^ ^ ^ .
      """
    :viscacha_rocks => """
      ^ .S^ . , , . ^ ^ ,V,
      . . , ;4, . . ~ ; . ,
      , . ~ , . . , ; ,6. ^
      , , . . . .H. . , . .
      ; ,V. ^ . . . . . ^ .S
      ~ ; . ^ , ,5; , . . ^
      ~ ~ , . ^ ; ~ . , , .
      """
    :fox_country => """
      , ,V, . ^ ^ . . , .F^
      ; , . . . ^ , ; ~ . .
      . ,6; , . . , ; , . ,
      . , ; ~ . . . ,7, . ,
      ^ . , ; . .H. . . ^ .
      ^ .S. . . . . , . ; ,V
      ^ ^ . , , ^ , ; ~ ~ ;
      """
    :dry_season => """
      ^ . . , . . ^ ^ . ,V.
      . , ;5, . . . , , . .
      . , ~ . . .S^ ; ~ , .
      . . , . . . . ,5, . ^
      ,V. . . , , . . . . .
      , ^ . , ~ ,4, . .H. .
      .F^ ^ . , . . ^ . . ,
      """
    :whole_mountain => """
      ^ ~ ; , . ,V. ^ , ; ~
      ^ ; ,6. . , . . ,5, ^
      . , . .H. ^ .S. . . .
      .F. . . ; ~ ^ . . . ,V
      , . , . , ; . .H. , ,
      . ,4; . . . . . ;7, ;
      ^ , ~ ^ .S^ . , ; ~ ^
      """
  }
}
