// The claims on shapes are written in terms of these definitions, which are never compiled.

part of chains

pub spec fn Step.is_valid(self) -> Bool {
  @length.is_finite() and @length >= 0.0 and 0.0 <= @bend <= pi and @twist.is_finite()
}

// A chain keeps a twist as one from -pi to pi.
spec fn Step.joint(self) -> Joint {
  Joint { length: @length, bend: @bend, twist: wrapped(@twist) }
}

// Whether the steps connect all the nodes, and just one leads to each node but the root.
pub spec fn Shape.is_tree(self) -> Bool {
  is_network(@steps.size + 1, @root, @steps.map(step => (step.from, step.to)))
    and @steps.all_distinct(step => step.to)
    and every step in @steps { step.to != @root }
}

pub spec fn Shape.is_valid(self) -> Bool {
  @is_tree()
    and are_links(@closures, @steps.size + 1)
    and (every step in @steps { step.is_valid() })
    and Frame.of(@heading, @side) is not none
    and is_in_range(@origin)
}

// Whether a chain has a shape's nodes, root and origin, and no links but its steps and closures.
pub spec fn Chain.has_outline_of(self, shape: Shape) -> Bool {
  @points.size == shape.steps.size + 1
    and @root() == shape.root
    and identical(@points[@root()], shape.origin)
    and every a: Int, b: Int {
      joins(@links(), a, b)
        == (joins(shape.steps.map(step => (step.from, step.to)), a, b)
          or joins(shape.closures, a, b))
    }
}

// Whether it also has each of the shape's steps, with its twist from -pi to pi.
pub spec fn Chain.keeps(self, shape: Shape) -> Bool {
  @has_outline_of(shape) and every step in shape.steps {
    @step(step.to) is some(kept) and identical(kept, Step { ..step, twist: wrapped(step.twist) })
  }
}

// Whether a shape has exactly a chain's steps, and starts in the same directions.
pub spec fn Chain.is_described_by(self, shape: Shape) -> Bool {
  @has_outline_of(shape)
    and identical((shape.heading, shape.side), (@frames[@root()].heading, @frames[@root()].side))
    and every step in shape.steps { @step(step.to) is some(own) and identical(own, step) }
}

// Whether the root is at a shape's origin, and each step leads from one place to the next. A valid
// shape leads to just one such list.
spec fn Shape.leads_to(self, places: [Place]) -> Bool {
  places.size == @steps.size + 1
    and 0 <= @root < places.size
    and Frame.of(@heading, @side) is some(frame)
    and identical(places[@root], Place { frame, point: @origin })
    and every step in @steps {
      is_link((step.from, step.to), places.size)
        and identical(places[step.to], next_place(places[step.from], step.joint()))
    }
}

spec fn all_fit(places: [Place], root: Int) -> Bool {
  every node, place in places { node == root or does_fit(place) }
}

spec fn Chain.is_at(self, places: [Place]) -> Bool {
  places.size == @points.size and every node, place in places {
    identical(@frames[node], place.frame)
      and identical(
        @points[node],
        if node == @root() { place.point } else { within_range(place.point) },
      )
  }
}
