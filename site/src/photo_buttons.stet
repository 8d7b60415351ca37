// Lets a parent give an activity, or a reason, a photo in place of its symbol.
import browser
import calls
import icons { Icon }
import uploads

pub view PhotoButtons(has_photo: Bool, on.choose: File, on.remove) {
  action upload(file: File) {
    queue if running

    square = await cropped(file) catch _ {
      fail calls.invalid("That file couldn't be read as a picture.")
    }

    await on.choose(square)
  }

  if has_photo {
    <button class="ghost" on.click={await on.remove()}>"Remove the photo"</button>
  }
  <uploads.FileButton
    accept="image/*"
    multiple={false}
    disabled={upload.running}
    on.files={for file in value { upload(file) }}
  >
    <Icon name={icons.camera}/>
    "Choose a photo"
  </uploads.FileButton>
}

const side = 600

// The middle of a photo, as a small square. Redrawing it also drops the place where it was taken.
fn cropped(file: File) -> File {
  bitmap = await window.create_image_bitmap(file)
  scale = F64(side) / F64(min(bitmap.width, bitmap.height))
  (width, height) = (F64(bitmap.width) * scale, F64(bitmap.height) * scale)
  canvas = OffscreenCanvas(side, side)
  pen = canvas.get_context("2d") else panic("a new canvas has a 2D context")

  // A JPEG would show a transparent background as black.
  pen.fill_style = "white"
  pen.fill_rect(0, 0, side, side)
  pen.draw_image(bitmap, (F64(side) - width) / 2.0, (F64(side) - height) / 2.0, width, height)
  File([await canvas.convert_to_blob(type: "image/jpeg")], "photo.jpg")
}
