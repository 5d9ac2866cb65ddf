// Reads a WebM file a frame at a time. Playing it would skip frames on a busy machine.

const ids = {
  segment: 0x18538067, tracks: 0x1654ae6b, track: 0xae, codec: 0x86, cluster: 0x1f43b675,
  clusterTime: 0xe7, blockGroup: 0xa0, block: 0xa1, simpleBlock: 0xa3,
};
const containers = [ids.segment, ids.tracks, ids.track, ids.cluster, ids.blockGroup];
const codecs = { V_VP8: "vp8", V_VP9: "vp09.00.10.08", V_AV1: "av01.0.08M.08" };

// Gives the picture's track and the sound's, each with its codec and its blocks.
function readWebm(bytes) {
  let at = 0;
  const toNumber = (digits) => digits.reduce((number, digit) => number * 256 + digit, 0);

  // An id or a size has as many bytes after its first as that has leading zeros.
  const field = () => bytes.subarray(at, (at += Math.clz32(bytes[at]) - 23));

  const tracks = [];
  let clusterMs;
  while (at < bytes.length) {
    const [id, [first, ...rest]] = [toNumber(field()), field()];
    if (containers.includes(id)) continue;
    const body = bytes.subarray(at, (at += toNumber([first & (0x7f >> rest.length), ...rest])));
    if (id === ids.codec) tracks.push({ codec: new TextDecoder().decode(body), blocks: [] });
    if (id === ids.clusterTime) clusterMs = toNumber(body);
    if (id === ids.block || id === ids.simpleBlock) {
      const ms = clusterMs + new DataView(body.buffer, body.byteOffset).getInt16(1);
      tracks[(body[0] & 0x7f) - 1].blocks.push({ seconds: ms / 1000, data: body.subarray(4) });
    }
  }

  const track = (kind) => tracks.find(({ codec }) => codec.startsWith(kind));
  return { picture: track("V_"), sound: track("A_") };
}

// Gives what `look` makes of each frame of the picture.
async function mapFrames({ codec, blocks }, look) {
  const seen = [];
  const decoder = new VideoDecoder({
    output(frame) {
      seen.push(look(frame));
      frame.close();
    },
    error: console.error,
  });
  decoder.configure({ codec: codecs[codec] });
  blocks.forEach(({ seconds, data }, at) => {
    const type = at === 0 ? "key" : "delta";
    decoder.decode(new EncodedVideoChunk({ type, timestamp: seconds * 1e6, data }));
  });
  await decoder.flush();
  return seen;
}
