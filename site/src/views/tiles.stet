import browser
import ../state/pictures { Shown }

// A picture, laid `repeats` times across and down.
pub view Tiles(picture: Shown?, label: Str, repeats: Int = 1) {
  shown = picture else return
  side = shown.image.width * repeats

  <canvas
    key={(shown.stamp, repeats)}
    width={side}
    height={side}
    role="img"
    aria-label={label}
    on.mount={lay(element, shown.image, repeats)}
  ></canvas>
}

fn lay(canvas: HTMLCanvasElement, image: ImageData, repeats: Int) {
  pen = canvas.get_context("2d") else return
  for row in 0..repeats {
    for column in 0..repeats {
      pen.put_image_data(image, column * image.width, row * image.height)
    }
  }
}
