// Has the browser draw an SVG file.
import browser

// Stet makes this an opt-out, since an SVG from outside could hold a script. The files that come
// here are written by art/svg_file from a design, whose only text is a page's marks.
fn address_of(svg: Str) -> ObjectUrl {
  URL.any_create_object_url(Blob([svg], type: "image/svg+xml"))
}

// The file that was last given to each image, by its id.
var addresses = Map<Text, ObjectUrl>()

fn image_with(id: Str) -> HTMLImageElement {
  document.get_element_by_id(id)?.as<HTMLImageElement>() else panic("the image is drawn")
}

fn show(id: Str, svg: Str) {
  image = image_with(id)
  if @addresses.get(id) is some(old_address) { URL.revoke_object_url(old_address) }
  address = address_of(svg)
  image.src = address
  @addresses[id] = address
}

pub view SvgImage(id: Literal, svg: Text, description: Str) {
  task follow {
    restart on svg

    await next_draw()
    show(id, svg)
  }

  <img id={id} alt={description}/>
}

// Gives a file to the image that has this id, and waits until it can be drawn.
pub fn load(id: Text, svg: Text) { await load_into(image_with(id), svg) }

fn load_into(image: HTMLImageElement, svg: Text) {
  address = address_of(svg)
  image.src = address
  await image.decode() catch problem {
    URL.revoke_object_url(address)
    fail problem
  }

  URL.revoke_object_url(address)
}

// An SVG file as a PNG of this many pixels. It has an image of its own, since the one on the page
// may be given another file while this waits.
pub fn png_of(svg: Text, width: Int, height: Int) -> List<u8> {
  image = Image()
  await load_into(image, svg)
  canvas = OffscreenCanvas(width, height)
  pen = canvas.get_context("2d") else panic("a new canvas has a 2D context")
  pen.draw_image(image, 0, 0, width, height)
  png = await canvas.convert_to_blob(type: "image/png")
  (await png.array_buffer()).list()
}
