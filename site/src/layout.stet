// How the page is laid out in this window.
import viewport

// Whether the notebook is under the field, and not beside it. style.css has the same width.
pub live is_narrow = viewport.width <= 900
