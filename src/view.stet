// What a node knows of the cluster: the layout that the operator's changes lead to, as far as it
// has heard them. That depends on nothing else, so nodes that have heard as much can share one
// view.
import ./layout { Change, Layout, Policy, is_excerpt, replay }
import ./placement { Home }
import ./trio { Block }

pub type View {
  // How many of the operator's changes `layout` reflects.
  pub readonly heard: Size = 0,
  pub readonly layout: Frozen<Layout>,
}

// Its layout is the one that the first `heard` changes of this history lead to.
pub spec fn View.is_from(self, policy: Policy, history: [Change]) -> Bool {
  @heard <= history.size
    and replay(policy, history[..@heard]) is some(layout)
    and identical(layout, @layout.value)
}

pub fn View.new(policy: Policy) -> View { View { layout: Frozen.of(Layout(policy)) } }

pub fn View.home(self, block: Block) -> Home { @layout.placement.home(block) }

// Whether the changes from number `first` up to `end` include the next one that it needs. News that
// is only a repeat doesn't, and nor does news that leaves a gap.
pub fn View.needs(self, first: Int, end: Int) -> Bool { first <= @heard < end }

// Applies the operator's changes from number `first` on, skipping any that it has heard before.
pub fn View.hear(edit self, first: Size, changes: [Change]) {
  claim @layout.placement.follows(old @layout.placement)
  claim if first <= old @heard < first + changes.size {
    @heard == first + changes.size
  } else {
    identical(self, old self)
  }

  claim every policy: Policy, history: List<Change> {
    if (old self).is_from(policy, history) and is_excerpt(first, changes, history) {
      @is_from(policy, history)
    }
  }

  if not @needs(first, first + changes.size) { return }
  for done, change in changes[@heard - first..] {
    invariant @heard == old @heard + done
    invariant every policy: Policy, history: List<Change> {
      if (old self).is_from(policy, history) and is_excerpt(first, changes, history) {
        @is_from(policy, history)
      }
    }

    @layout.edit_value(layout => layout.apply(change))
    @heard += 1
  }
}
