import ../rules/cast { Pattern }

fn dressed_in(patterns: [Pattern]) -> Look {
  limbs =
    patterns.map(pattern => LimbLook { id: 0, name: Name { pattern }, mood: :calm, rank: :untried })
  Look { ..look_of(Yard(), :odo), limbs }
}

test "a raised arm is drawn up to the berries exactly when the rules say that it reaches them" {
  for arm in Pattern.all {
    for leg in Pattern.all {
      look = dressed_in([:flit, arm, leg, :flit])
      is_drawn_reaching = look.picking_arm() is some(socket)
        and drawn_length(look.limbs[Int(socket)].name.pattern.kind.length) - look.joint(socket).1
          >= berry_level
      expect is_drawn_reaching == anatomy.can_reach_food(look.build())
    }
  }
}
