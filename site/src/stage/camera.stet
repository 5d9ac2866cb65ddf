// Films the canvas, with the sound that the page is making.
import browser
import ../sound/speaker
import ./projector

pub port Camera {
  // Returns false if this browser can't record.
  start() -> Bool

  // Stops, and downloads the film under `name`, to which it adds the format's extension.
  save(name: Str) within 20s -> saved | empty

  // Stops, and throws away anything that hasn't been saved.
  discard()
}

// Most places that take a video take MP4, so that comes first.
const formats = [
  ("video/mp4;codecs=avc1,mp4a.40.2", "mp4"),
  ("video/webm", "webm"),
  ("video/mp4", "mp4"),
]

const frames_per_second = 60
const bits_per_second = 6_000_000

data Take { recorder: MediaRecorder, extension: Text }

var current: Take? = none

fn start_take() -> Bool {
  if not window.supports("MediaRecorder") { return false }
  (format, extension) =
    formats.first_where(it => MediaRecorder.is_type_supported(it.0)) else return false
  stream = projector.canvas().capture_stream(frames_per_second)
  for track in speaker.new_tracks() { stream.add_track(track) }
  recorder = MediaRecorder(stream, mime_type: format, video_bits_per_second: bits_per_second)
  recorder.start() catch _ { return false }
  @current = Take { recorder, extension }
  true
}

fn stop_take() -> Take? {
  ended = try @current.take()
  ended.recorder.stop()
  for track in ended.recorder.stream.get_tracks() { track.stop() }
  ended
}

pub data WebCamera {}

pub WebCamera is Camera {
  fn start(self) -> Bool { start_take() }

  fn save(self, name: Str) -> Camera.save {
    Take { recorder, extension } = stop_take() else return :empty
    film = (await recorder.next_dataavailable()).data
    if film.size == 0 { return :empty }
    Files.download(File([film], "{name}.{extension}", type: film.type))
    :saved
  }

  fn discard(self) { _ = stop_take() }
}
