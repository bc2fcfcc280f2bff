// Why the pieces add up to the silhouette: each line that two shapes share is run once each way,
// and so cancels out.
part of mold

// The master's outline from where one part begins to where another ends.
spec fn faces(master: Master, first: Part, last: Part) -> [Point] {
  twice_round = master.outline.points + master.outline.points
  twice_round[master.division.span(first).0..master.division.span(last).1 + 1]
}

spec fn face(master: Master, part: Part) -> [Point] { faces(master, part, part) }

spec fn runs(path: [Point], from: Point, to: Point) -> Bool {
  path.size > 0 and path[0] == from and path[path.size - 1] == to
}

spec fn is_cut_between_seams(mold: Mold, master: Master, index: Int) -> Bool {
  (piece, inside) = (mold.pieces[index], face(master, :piece(index)))
  (first, last) = (mold.seams[index], mold.seams[index + 1])
  piece.rubber == inside.reversed() + piece.lining
    and piece.shell == piece.lining.reversed() + piece.back
    and runs(inside, first.on_master, last.on_master)
    and runs(piece.lining, first.on_rubber, last.on_rubber)
    and runs(piece.back, first.on_shell, last.on_shell)
}

spec fn backs_of(pieces: [Piece]) -> [Point] {
  last = pieces.last() else return []
  backs_of(pieces[..pieces.size - 1]) + if last.back.is_empty() { [] } else { last.back[1..] }
}

spec fn is_cut(mold: Mold, master: Master) -> Bool {
  count = master.division.piece_count()
  mold.pieces.size == count
    and mold.seams.size == count + 1
    and (every piece in 0..count { is_cut_between_seams(mold, master, piece) })
    and mold.silhouette
      == face(master, :opening)
        + [mold.seams[0].on_rubber, mold.seams[0].on_shell]
        + backs_of(mold.pieces)
        + [mold.seams[count].on_rubber]
}

spec fn outward(seam: Seam, spot: Spot) -> Int {
  across(seam.on_master, seam.on_rubber, spot) + across(seam.on_rubber, seam.on_shell, spot)
}

// The lining cancels between a piece's rubber and its shell.
proof fn one_piece(mold: Mold, master: Master, index: Int, spot: Spot) {
  require is_cut(mold, master) and 0 <= index < mold.pieces.size

  spec piece = mold.pieces[index]
  spec inside = face(master, :piece(index))
  claim piece.covering(spot)
    == along(piece.back, spot)
      - along(inside, spot)
      + outward(mold.seams[index], spot)
      - outward(mold.seams[index + 1], spot)

  winding.around_band(inside, piece.lining, spot)
  winding.around_band(piece.lining, piece.back, spot)
}

// The backs of the first so many pieces make one path.
proof fn backs_join(mold: Mold, master: Master, count: Int, spot: Spot) {
  require is_cut(mold, master) and 0 <= count <= mold.pieces.size

  spec path = [mold.seams[0].on_shell] + backs_of(mold.pieces[..count])
  claim path[path.size - 1] == mold.seams[count].on_shell
  claim along(path, spot) == mold.pieces[..count].sum(piece => along(piece.back, spot))

  if count == 0 { return }
  backs_join(mold, master, count - 1, spot)
  earlier = [mold.seams[0].on_shell] + backs_of(mold.pieces[..count - 1])
  prove is_cut_between_seams(mold, master, count - 1)
  winding.along_split(path, earlier.size - 1, spot)
}

// The seams between the first so many pieces cancel.
proof fn pieces_join(mold: Mold, master: Master, count: Int, spot: Spot) {
  require is_cut(mold, master) and 1 <= count <= mold.pieces.size

  spec inside = faces(master, :piece(0), :piece(count - 1))
  claim mold.pieces[..count].sum(piece => piece.covering(spot))
    == mold.pieces[..count].sum(piece => along(piece.back, spot))
      - along(inside, spot)
      + outward(mold.seams[0], spot)
      - outward(mold.seams[count], spot)

  one_piece(mold, master, count - 1, spot)
  if count == 1 { return }
  pieces_join(mold, master, count - 1, spot)
  faces_join(master, :piece(count - 2), :piece(count - 1), spot)
}

proof fn faces_join(master: Master, part: Part, next: Part, spot: Spot) {
  require master.division.has_part(part) and master.division.has_part(next)
  require master.division.span(part).1 == master.division.span(next).0

  spec (both, earlier) = (faces(master, :piece(0), next), faces(master, :piece(0), part))
  claim along(both, spot) == along(earlier, spot) + along(face(master, next), spot)

  winding.along_split(both, earlier.size - 1, spot)
}

proof fn silhouette_joins(mold: Mold, master: Master, spot: Spot) {
  require is_cut(mold, master)

  spec (first, last) = (mold.seams[0], mold.seams[mold.pieces.size])
  spec opening = face(master, :opening)
  claim around(mold.silhouette, spot)
    == along(opening, spot)
      + mold.pieces.sum(piece => along(piece.back, spot))
      + outward(first, spot)
      - outward(last, spot)

  backs = [first.on_shell] + backs_of(mold.pieces)
  prove runs(opening, last.on_master, first.on_master)
  backs_join(mold, master, mold.pieces.size, spot)
  winding.along_joined(opening + [first.on_rubber], backs, spot)
}

proof fn cut_adds_up(mold: Mold, master: Master) {
  require is_cut(mold, master)
  claim mold.adds_up(master)

  prove every spot: Spot {
    around(master.outline.points, spot) + mold.pieces.sum(piece => piece.covering(spot))
      == around(mold.silhouette, spot)
  } by {
    pieces_join(mold, master, mold.pieces.size, spot)
    silhouette_joins(mold, master, spot)
    faces_join(master, :piece(mold.pieces.size - 1), :opening, spot)
    winding.around_from(master.outline.points, master.division.span(:piece(0)).0, spot)
  }
}
