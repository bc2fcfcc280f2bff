// Why the pieces add up to the silhouette: each line that two shapes share is run once each way,
// and so cancels out.
part of mold

// The outline from where one part begins to where another ends.
spec fn faces(fossil: Outline, division: Division, first: Part, last: Part) -> [Point] {
  (fossil.points + fossil.points)[division.span(first).0..division.span(last).1 + 1]
}

spec fn face(fossil: Outline, division: Division, part: Part) -> [Point] {
  faces(fossil, division, part, part)
}

spec fn runs(path: [Point], from: Point, to: Point) -> Bool {
  path.size > 0 and path[0] == from and path[path.size - 1] == to
}

spec fn is_cut_between_seams(mold: Mold, fossil: Outline, division: Division, index: Int) -> Bool {
  (piece, inside) = (mold.pieces[index], face(fossil, division, :piece(index)))
  (first, last) = (mold.seams[index], mold.seams[index + 1])
  piece.rubber == inside.reversed() + piece.lining
    and piece.shell == piece.lining.reversed() + piece.back
    and runs(inside, first.on_fossil, last.on_fossil)
    and runs(piece.lining, first.on_rubber, last.on_rubber)
    and runs(piece.back, first.on_shell, last.on_shell)
}

spec fn backs_of(pieces: [Piece]) -> [Point] {
  last = pieces.last() else return []
  backs_of(pieces[..pieces.size - 1]) + if last.back.is_empty() { [] } else { last.back[1..] }
}

spec fn is_cut(mold: Mold, fossil: Outline, division: Division) -> Bool {
  count = division.piece_count()
  division.stretch_count == fossil.points.size
    and mold.pieces.size == count
    and mold.seams.size == count + 1
    and (every piece in 0..count { is_cut_between_seams(mold, fossil, division, piece) })
    and mold.silhouette
      == face(fossil, division, :opening)
        + [mold.seams[0].on_rubber, mold.seams[0].on_shell]
        + backs_of(mold.pieces)
        + [mold.seams[count].on_rubber]
}

spec fn outward(seam: Seam, spot: Spot) -> Int {
  across(seam.on_fossil, seam.on_rubber, spot) + across(seam.on_rubber, seam.on_shell, spot)
}

// The lining cancels between a piece's rubber and its shell.
proof fn one_piece(mold: Mold, fossil: Outline, division: Division, index: Int, spot: Spot) {
  require is_cut(mold, fossil, division) and 0 <= index < mold.pieces.size

  spec piece = mold.pieces[index]
  spec inside = face(fossil, division, :piece(index))
  claim piece.covering(spot)
    == along(piece.back, spot)
      - along(inside, spot)
      + outward(mold.seams[index], spot)
      - outward(mold.seams[index + 1], spot)

  winding.around_band(inside, piece.lining, spot)
  winding.around_band(piece.lining, piece.back, spot)
}

// The backs of the first so many pieces make one path.
proof fn backs_join(mold: Mold, fossil: Outline, division: Division, count: Int, spot: Spot) {
  require is_cut(mold, fossil, division) and 0 <= count <= mold.pieces.size

  spec path = [mold.seams[0].on_shell] + backs_of(mold.pieces[..count])
  claim path[path.size - 1] == mold.seams[count].on_shell
  claim along(path, spot) == mold.pieces[..count].sum(piece => along(piece.back, spot))

  if count == 0 { return }
  backs_join(mold, fossil, division, count - 1, spot)
  earlier = [mold.seams[0].on_shell] + backs_of(mold.pieces[..count - 1])
  prove is_cut_between_seams(mold, fossil, division, count - 1)
  winding.along_split(path, earlier.size - 1, spot)
}

// The seams between the first so many pieces cancel.
proof fn pieces_join(mold: Mold, fossil: Outline, division: Division, count: Int, spot: Spot) {
  require is_cut(mold, fossil, division) and 1 <= count <= mold.pieces.size

  spec inside = faces(fossil, division, :piece(0), :piece(count - 1))
  claim mold.pieces[..count].sum(piece => piece.covering(spot))
    == mold.pieces[..count].sum(piece => along(piece.back, spot))
      - along(inside, spot)
      + outward(mold.seams[0], spot)
      - outward(mold.seams[count], spot)

  one_piece(mold, fossil, division, count - 1, spot)
  if count == 1 { return }
  pieces_join(mold, fossil, division, count - 1, spot)
  faces_join(fossil, division, :piece(count - 2), :piece(count - 1), spot)
}

proof fn faces_join(fossil: Outline, division: Division, part: Part, next: Part, spot: Spot) {
  require division.stretch_count == fossil.points.size
  require division.has_part(part) and division.has_part(next)
  require division.span(part).1 == division.span(next).0

  spec (both, earlier) =
    (faces(fossil, division, :piece(0), next), faces(fossil, division, :piece(0), part))
  claim along(both, spot) == along(earlier, spot) + along(face(fossil, division, next), spot)

  winding.along_split(both, earlier.size - 1, spot)
}

proof fn silhouette_joins(mold: Mold, fossil: Outline, division: Division, spot: Spot) {
  require is_cut(mold, fossil, division)

  spec (first, last) = (mold.seams[0], mold.seams[mold.pieces.size])
  spec opening = face(fossil, division, :opening)
  claim around(mold.silhouette, spot)
    == along(opening, spot)
      + mold.pieces.sum(piece => along(piece.back, spot))
      + outward(first, spot)
      - outward(last, spot)

  backs = [first.on_shell] + backs_of(mold.pieces)
  prove runs(opening, last.on_fossil, first.on_fossil)
  backs_join(mold, fossil, division, mold.pieces.size, spot)
  winding.along_joined(opening + [first.on_rubber], backs, spot)
}

proof fn cut_adds_up(mold: Mold, fossil: Outline, division: Division) {
  require is_cut(mold, fossil, division)
  claim mold.adds_up(fossil)

  prove every spot: Spot {
    around(fossil.points, spot) + mold.pieces.sum(piece => piece.covering(spot))
      == around(mold.silhouette, spot)
  } by {
    pieces_join(mold, fossil, division, mold.pieces.size, spot)
    silhouette_joins(mold, fossil, division, spot)
    faces_join(fossil, division, :piece(mold.pieces.size - 1), :opening, spot)
    winding.around_from(fossil.points, division.span(:piece(0)).0, spot)
  }
}
