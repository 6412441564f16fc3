// Has the browser draw an SVG file.
import browser

// Stet makes this an opt-out, since an SVG from outside could hold a script. The files that come
// here are written by art/svg_file from a design, which has no text in it.
pub fn address_of(svg: Str) -> ObjectUrl {
  URL.any_create_object_url(Blob([svg], type: "image/svg+xml"))
}

// What an image shows, as a PNG file of this many pixels.
pub fn png_of(image: HTMLImageElement, width: Int, height: Int) -> List<u8> {
  await image.decode()
  canvas = OffscreenCanvas(width, height)
  pen = canvas.get_context("2d") else panic("a new canvas has a 2D context")
  pen.draw_image(image, 0, 0, width, height)
  png = await canvas.convert_to_blob(type: "image/png")
  (await png.array_buffer()).list()
}
