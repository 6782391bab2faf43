// The page's title, with the buttons that act on the whole study.
import icons { Icon }
import ../sharing
import ./earlier { EarlierStudies }

pub view Masthead() {
  <header class="masthead">
    <hgroup>
      <h1>"Trees That Shade the Sidewalk"</h1>
      <p>
        "A tree can thrive and still drop its shade on the traffic. Find the one that shades the people."
      </p>
    </hgroup>
    <div class="row">
      <EarlierStudies/>
      <button class="ghost" on.click={sharing.copy_link()}>
        <Icon name={icons.link}/>"Copy link"
      </button>
      <button class="ghost" disabled={not sharing.has_changes} on.click={sharing.start_over()}>
        <Icon name={icons.rotate_ccw}/>"Start over"
      </button>
    </div>
  </header>
}
