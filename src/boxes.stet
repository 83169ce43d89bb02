// Works out how many boxes of a kit it takes to get some parts.
import ./kit { Kit }
import ./parts { Parts }

// That many boxes, with their contents pooled, have all the balls and sticks.
pub spec fn are_enough(boxes: Int, parts: Parts, kit: Kit) -> Bool {
  parts.sticks() <= boxes * kit.sticks and every element, needed in parts.balls {
    kit.balls.get(element) is some(ball) and needed <= boxes * ball.count
  }
}

pub fn fewest_boxes(parts: Parts, kit: Kit) -> Int {
  require parts.balls.all((element, _) => kit.balls.has(element))
  claim are_enough(result, parts, kit) and not are_enough(result - 1, parts, kit)

  var boxes = parts.sticks().ceil_div(kit.sticks)
  for element, needed in parts.balls {
    invariant parts.sticks() <= boxes * kit.sticks and not are_enough(boxes - 1, parts, kit)
    invariant every done, count in parts.balls {
      _rest.has(done) or (kit.balls.get(done) is some(ball) and count <= boxes * ball.count)
    }

    boxes = max(boxes, needed.ceil_div(kit.balls[element].count))
  }

  boxes
}
