// A program that uses the package. It paints a sheet of samples at any cell size.
import cli
import io
import seamless { Bitmap, Cell, Grid, Pixels }

const sample: [u8] = embed "sample.txt"

// Paints borders, blocks, mosaics, braille and Powerline separators, and saves them as a PGM
// picture.
data Demo {
  width: Pixels,    // a cell's width in pixels
  height: Pixels,   // a cell's height in pixels
  out: cli.File,    // the picture to write
  text: cli.File?,  // paint this UTF-8 file in place of the samples
}

Demo is cli.Cli {
  width as "WIDTH", height as "HEIGHT", out as "OUT", text as "--text FILE"
}

// PGM is a short header and then a byte for each pixel, which is just what a Bitmap holds.
fn pgm(picture: Bitmap) -> List<u8> {
  concat(["P5 {picture.width} {picture.height} 255\n", picture.pixels])
}

fn main() -> u8 {
  demo = cli.read<Demo>("demo") catch e { return cli.report(e) }
  text = if demo.text is some(file) { io.read_text(file.path()) } else { sample.utf8_lossy() }
  picture = seamless.paint(Cell(demo.width, demo.height), Grid.of_text(text))
  io.save(demo.out.path(), pgm(picture))
  0
}
