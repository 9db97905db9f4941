// Just enough handwriting for the sample lesson.
//
// A shape is its strokes, with ";" between them. A stroke is smooth curves through points, with "|"
// at each corner. Up is positive, a small letter is 10 high, and a capital is 16.
pub table glyph(letter: Char) -> Str {
  'Т'        => "0,16 12,16; 6,16 6,0"
  'П'        => "0,0 0,16 | 0,16 10,16 | 10,16 10,0"
  'Д'        => "2,0 4,7 5,16 | 5,16 11,16 | 11,16 11,0; 0,-3 0,0 | 0,0 13,0 | 13,0 13,-3"
  'а' or 'a' => "7,8 4,10 1,8 0,4 2,0 5,1 7,6 7,10 | 7,10 7,3 8,0 9,1"
  'б'        => "8,17 3,15 1,11 0,5 2,1 5,0 8,4 6,9 3,9 0,5"
  'г'        => "7,10 0,10 | 0,10 0,0"
  'е'        => "0,5 5,5 7,7 5,10 2,9 0,5 1,1 4,0 7,2"
  'и'        => "0,10 0,3 2,0 5,2 7,10 | 7,10 7,3 8,0 9,1"
  'і'        => "1,10 1,2 2,0 3,1; 1,14 1,15"
  'м'        => "0,0 2,10 | 2,10 6,2 | 6,2 10,10 | 10,10 11,0"
  'н'        => "0,10 0,0; 0,5 7,5; 7,10 7,0"
  'о'        => "5,10 1,8 0,4 3,0 7,2 8,6 6,10 3,9"
  'р'        => "0,10 0,-7; 0,7 4,10 7,8 8,4 5,0 0,1"
  'ф'        => "6,9 2,9 0,5 2,1 6,1 10,1 12,5 10,9 6,9; 6,15 6,-7"
  'b'        => "0,17 0,0 | 0,0 1,7 4,10 7,8 8,4 5,0 0,1"
  'c'        => "7,8 5,10 1,8 0,4 2,0 5,0 7,2"
  'h'        => "0,17 0,0 | 0,0 1,7 4,10 7,8 7,0"
  '1'        => "0,12 4,16 | 4,16 4,0"
  '2'        => "0,12 2,15 5,16 8,13 6,8 0,0 | 0,0 9,0"
  '3'        => "1,14 4,16 8,14 7,10 3,9 | 3,9 7,8 9,4 6,0 2,0 0,2"
  '4'        => "4,16 0,5 | 0,5 10,5; 7,11 7,0"
  '5'        => "2,16 1,9 | 1,9 5,10 8,8 9,4 6,0 2,0 0,2; 2,16 9,16"
  '6'        => "8,15 5,16 1,12 0,5 2,1 5,0 8,3 8,7 4,9 0,6"
  '9'        => "8,13 5,16 1,14 0,10 3,7 7,9 8,13 | 8,13 8,5 5,0 1,1"
  '²'        => "0,17 2,19 4,19 5,17 0,11 | 0,11 5,11"
  '+'        => "0,7 10,7; 5,12 5,2"
  '-'        => "0,7 9,7"
  '='        => "0,9 10,9; 0,4 10,4"
  '?'        => "0,13 2,16 6,16 8,13 4,8 4,5; 4,1 4,0"
  else       => ""
}

pub data Place { x: F64, y: F64 }

// The strokes of a shape, each as its curves.
pub fn strokes_of(shape: Str) -> List<List<List<Place>>> {
  if shape.is_empty() { return [] }
  shape.split(';')
    .list()
    .map(stroke => stroke.split('|').list().map(curve => curve.words().list().map(place_of)))
}

fn place_of(pair: Str) -> Place {
  (x, y) = pair.cut(',')
  Place { x: x.to_float() else panic("bad x"), y: y?.to_float() else panic("bad y") }
}
