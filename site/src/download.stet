import browser
import ./viewing

// Saves the picture that's showing. It's given its real size, so that a pattern prints to scale.
pub fn download_scene() {
  scene = document.get_element_by_id("scene") else panic("the scene is always drawn")
  markup = XMLSerializer().serialize_to_string(scene)
  size = viewing.picture.extent()
  sized = "<svg width=\"{size.x}mm\" height=\"{size.y}mm\"{markup["<svg".size..]}"
  Files.download(Files.from_bytes("neon-{viewing.shown.name}.svg", "image/svg+xml", sized))
}
