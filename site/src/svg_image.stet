// Has the browser draw an SVG file.
import browser
import ./art/svg_file { Impression }

// Stet makes this an opt-out, since an SVG from outside could hold a script. The files that come
// here are written by art/svg_file from a design, whose only text is a page's marks.
fn address_of(svg: Str) -> ObjectUrl {
  URL.any_create_object_url(Blob([svg], type: "image/svg+xml"))
}

// The file that was last given to each image, by its id.
var addresses = Map<Text, ObjectUrl>()

fn image_with(id: Str) -> HTMLImageElement {
  document.get_element_by_id(id)?.as<HTMLImageElement>() else panic("the image is drawn")
}

fn show(id: Str, svg: Str) {
  image = image_with(id)
  if @addresses.get(id) is some(old_address) { URL.revoke_object_url(old_address) }
  address = address_of(svg)
  image.src = address
  @addresses[id] = address
}

// It's a port because the tests' simulated browser draws nothing.
pub port Images {
  // Waits until the image with this id has drawn its file, or has shown that it can't.
  wait_until_drawn(id: Text) within forever -> done
}

pub data BrowserImages {}

// A browser draws a frame while the page prepares the next ones.
const frames_to_draw = 3

pub BrowserImages is Images {
  fn wait_until_drawn(self, id: Text) -> Images.wait_until_drawn {
    await image_with(id).decode() catch _ {}
    for _ in 0..frames_to_draw { _ = await Window.next_frame() }
    :done
  }
}

// The page can't answer while a file is read. So after a slow one, the next waits for a pause in
// the changes, and a slider keeps up with the hand.
fn pause_after(time_to_draw: Duration) -> Duration? {
  if time_to_draw < 1s { none } else { min(time_to_draw / 10, 500ms) }
}

test pause_after {
  900ms => none
  2s    => 200ms
  1m    => 500ms
}

// A wall takes seconds to draw, and a browser works through every file that it's given. So the
// image gets one at a time, and skips any that are out of date by their turn.
pub view SvgImage(id: Literal, source: Impression, description: Str) {
  var shown: Impression? = none
  var pause: Duration? = none

  action draw(next: Impression) {
    skip if running

    started = Clock.monotonic()
    show(id, next.file())
    _ = await Images.wait_until_drawn(id)
    (@shown, @pause) = (next, pause_after(Clock.monotonic() - started))
  }

  task follow {
    run while not draw.running and @shown != source
    restart on source

    if @pause is some(pause) { await sleep(pause) }
    await next_draw()
    draw(source)
  }

  <img id={id} alt={description} aria-busy={draw.running or @shown != source}/>
}

// Gives a file to the image that has this id, and waits until it can be drawn.
pub fn load(id: HtmlName, svg: Text) { await load_into(image_with(id), svg) }

fn load_into(image: HTMLImageElement, svg: Text) {
  address = address_of(svg)
  _revoke = on_exit(() => URL.revoke_object_url(address))
  image.src = address
  await image.decode()
}

// An SVG file as a PNG of this many pixels. It has an image of its own, since the one on the page
// may be given another file while this waits.
pub fn png_of(svg: Text, width: Int, height: Int) -> List<u8> {
  image = Image()
  await load_into(image, svg)
  canvas = OffscreenCanvas(width, height)
  pen = canvas.get_context("2d") else panic("a new canvas has a 2D context")
  pen.draw_image(image, 0, 0, width, height)
  png = await canvas.convert_to_blob(type: "image/png")
  (await png.array_buffer()).list()
}
