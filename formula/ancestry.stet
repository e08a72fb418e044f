// Finds the scopes around a scope. Going out one at a time would take quadratic time if many steps
// were each used in deep, distant branches. So each scope also has a shortcut, laid out as in
// Myers, "An Applicative Random-Access Stack" (1983), and any ancestor is a logarithmic number of
// hops away.

data Link { parent: Size, shortcut: Size, depth: Size }

// Scopes are numbered in the order that they're added, after the outermost.
pub type Ancestry { links: List<Link> }

pub fn Ancestry.new() -> Ancestry {
  Ancestry { links: [Link { parent: 0, shortcut: 0, depth: 0 }] }
}

pub fn Ancestry.add(edit self, parent: Size) {
  near = @links[parent]
  far = @links[near.shortcut]
  are_equal_hops = near.depth - far.depth == far.depth - @links[far.shortcut].depth
  shortcut = if are_equal_hops { far.shortcut } else { parent }
  @links.push(Link { parent, shortcut, depth: near.depth + 1 })
}

// Replaces each scope by the nearest around it whose number is at most `last`, leaving no repeats.
pub fn Ancestry.up_to(self, scopes: [Size], last: Int) -> List<Size> {
  require last >= 0

  var found = List<Size>()
  for inner in scopes {
    var scope = inner
    while scope > last {
      link = @links[scope]
      scope = if link.shortcut > last { link.shortcut } else { link.parent }
    }

    found.push(scope)
  }

  found.sort()
  found.dedup()
  found
}
