// The final tile across the whole window, as it would look behind a page.
import browser
import widgets/dialog
import ../state/pictures { Shown }

pub view Wallpaper(picture: Shown, on.close) {
  var tile_width = 320
  var size = Window.size()

  task follow_window {
    loop {
      await Window.wait_for(["resize"])
      @size = Window.size()
    }
  }

  <dialog.Dialog class="wallpaper" aria-label="The tile across the window" on.close={on.close()}>
    <canvas
      key={(picture.stamp, @tile_width, @size)}
      on.mount={cover(element, picture.image, @tile_width)}
    ></canvas>
    <div class="card row">
      <label>"Tile size" <input type="range" min="64" max="768" value={edit @tile_width}/></label>
      <button on.click={on.close()}>"Close"</button>
    </div>
  </dialog.Dialog>
}

fn cover(canvas: HTMLCanvasElement, image: ImageData, tile_width: Int) {
  density = window.device_pixel_ratio
  canvas.width = (F64(canvas.client_width) * density).to_int_clamped(1, 8192)
  canvas.height = (F64(canvas.client_height) * density).to_int_clamped(1, 8192)

  tile = OffscreenCanvas(image.width, image.height)
  (tile.get_context("2d") else return).put_image_data(image, 0, 0)

  pen = canvas.get_context("2d") else return
  scale = density * F64(tile_width) / F64(image.width)
  pen.scale(scale, scale)
  pen.image_smoothing_quality = :high
  pen.fill_style = pen.create_pattern(tile, "repeat") else return
  pen.fill_rect(0, 0, F64(canvas.width) / scale, F64(canvas.height) / scale)
}
