// Puts scenes on the page's canvas. It's a port so that a test can read each scene in its place.
import browser
import ./painter { paint }
import ./scene { Scene }

pub port Projector {
  show(scene: Scene)
}

pub fn canvas() -> HTMLCanvasElement { document.element("canvas#stage") }

pub data CanvasProjector {}

pub CanvasProjector is Projector {
  fn show(self, scene: Scene) {
    pen = canvas().get_context("2d") else return
    paint(pen, scene)
  }
}
