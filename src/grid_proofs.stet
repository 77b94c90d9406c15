// What the claims about grids mean, and the proofs that the eight poses cover all that hands can
// do. None of this runs.
part of grid

// What a hand can do with a card: a quarter turn clockwise, or a flip from left to right. Any other
// turn or flip is a series of these.
pub type Move = turn | flip

pub spec fn Pose.moves(self) -> [Move] {
  flips: [Move] = if @is_flipped { [:flip] } else { [] }
  flips + [Move.turn, :turn, :turn][..@quarter_turns]
}

// What shows at a row and column once the card has been through these moves. It knows nothing of
// poses, so that they can be proved against it.
pub spec fn film_after(card: Card, moves: [Move], row: Int, column: Int) -> Film {
  require 0 <= row < card.side, 0 <= column < card.side

  move = moves.last() else return card.cells[row * card.side + column]
  earlier = moves[..moves.size - 1]
  match move {
    // Each column, read upward, has become a row.
    :turn => film_after(card, earlier, card.side - 1 - column, row)
    :flip => film_after(card, earlier, row, card.side - 1 - column)
  }
}

pub spec fn pose_after(moves: [Move]) -> Pose {
  move = moves.last() else return :upright
  pose = pose_after(moves[..moves.size - 1])
  match move {
    :turn => after_turn(pose)
    :flip => after_flip(pose)
  }
}

spec fn after_turn(pose: Pose) -> Pose {
  match pose {
    :upright => :right
    :right => :half
    :half => :left
    :left => :upright
    :flipped => :flipped_right
    :flipped_right => :flipped_half
    :flipped_half => :flipped_left
    :flipped_left => :flipped
  }
}

spec fn after_flip(pose: Pose) -> Pose {
  match pose {
    :upright => :flipped
    :right => :flipped_left
    :half => :flipped_half
    :left => :flipped_right
    :flipped => :upright
    :flipped_right => :left
    :flipped_half => :half
    :flipped_left => :right
  }
}

// However long a card is turned and flipped, it ends up showing what `film_at` gives for one pose.
pub proof fn moves_end_in_a_pose(card: Card, moves: [Move], cell: Int) {
  require 0 <= cell < card.cells.size
  claim film_after(card, moves, cell / card.side, cell % card.side)
    == film_at(card, pose_after(moves), cell)

  moves_show_the_source(card, moves, Spot { row: cell / card.side, column: cell % card.side })
}

proof fn moves_show_the_source(card: Card, moves: [Move], spot: Spot) {
  require 0 <= spot.row < card.side, 0 <= spot.column < card.side
  decreases moves.size

  spec source = pose_after(moves).source(card.side, spot)
  claim film_after(card, moves, spot.row, spot.column)
    == card.cells[source.row * card.side + source.column]

  if moves.last() is some(move) {
    earlier = moves[..moves.size - 1]
    from = match move {
      :turn => Spot { row: card.side - 1 - spot.column, column: spot.row }
      :flip => Spot { row: spot.row, column: card.side - 1 - spot.column }
    }

    moves_show_the_source(card, earlier, from)

    // The last move takes one pose to another.
    poses_are_complete(pose_after(earlier), card.side, from)
  }
}

// The poses leave nothing out: turning or flipping a card that's in one of them gives another.
pub proof fn poses_are_complete(pose: Pose, side: Side, spot: Spot) {
  require 0 <= spot.row < side, 0 <= spot.column < side

  spec turned = Spot { row: spot.column, column: side - 1 - spot.row }
  spec mirrored = Spot { row: spot.row, column: side - 1 - spot.column }
  claim Pose.upright.source(side, spot) == spot
  claim after_turn(pose).source(side, turned) == pose.source(side, spot)
  claim after_flip(pose).source(side, mirrored) == pose.source(side, spot)
}

// Whether the card, in this pose, looks like `face`.
pub spec fn shows(card: Card, pose: Pose, face: Card) -> Bool {
  card.side == face.side and every cell, film in face.cells { film_at(card, pose, cell) == film }
}

// The pose of a card that's laid in this one, and then handled as for `next`.
pub spec fn Pose.followed_by(self, next: Pose) -> Pose {
  start = if next.is_flipped { after_flip(self) } else { self }
  match next.quarter_turns {
    0 => start
    1 => after_turn(start)
    2 => after_turn(after_turn(start))
    else => after_turn(after_turn(after_turn(start)))
  }
}

// A card that looks like another also looks like whatever that one does.
pub proof fn likeness_carries_over(card: Card, pose: Pose, other: Card, next: Pose, face: Card) {
  require shows(card, pose, other), shows(other, next, face)
  claim shows(card, pose.followed_by(next), face)

  side = card.side
  prove every cell, film in face.cells { film_at(card, pose.followed_by(next), cell) == film } by {
    spot = Spot { row: cell / side, column: cell % side }
    from = next.source(side, spot)
    sources_compose(pose, next, side, spot)
    between = from.row * side + from.column
    prove between / side == from.row and between % side == from.column
  }
}

proof fn sources_compose(pose: Pose, next: Pose, side: Side, spot: Spot) {
  require 0 <= spot.row < side, 0 <= spot.column < side
  claim pose.followed_by(next).source(side, spot) == pose.source(side, next.source(side, spot))
}
