// A patrol's phone, for tests that call sync.stet directly. It keeps its copy as README.md says to.
import ./grid { Position }
import ./state { District, State }
import ./sync { Changes }
import ./views { SquareView }

pub data Phone {
  district: District,
  is_light: Bool = false,
  max_out: Int = 500,  // The server's bound on a light download, which a test may make small.
  squares: Map<Position, SquareView> = Map(),
  cursor: Text = "",
}

// The page that it would get next.
pub fn Phone.next_page(self, state: State, limit: Int) -> Changes {
  if @is_light {
    sync.light_page(state, @district, @cursor, limit, @max_out)
  } else {
    sync.full_page(state, @district, @cursor, limit)
  }
}

pub fn Phone.download(edit self, state: State, limit: Int) -> Changes {
  page = @next_page(state, limit)
  if page.is_fresh_start { @squares = Map() }
  for (at, square) in page.squares {
    shown = views.square(state, at, square)
    if @is_light and shown.state is :out {
      _ = @squares.swap_remove(at)
    } else {
      @squares[at] = shown
    }
  }

  @cursor = page.cursor
  page
}

pub fn Phone.catch_up(edit self, state: State, limit: Int) -> List<Changes> {
  var pages: List<Changes> = [@download(state, limit)]
  while pages[pages.size - 1].has_more { pages.push(@download(state, limit)) }
  pages
}
