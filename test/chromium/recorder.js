// Runs inside the built page. It gives the synthesizer a context that records in place of playing,
// clicks what the script asks for at the times that it names, and leaves the samples in `recording`.
const rate = 22050;
const tracks = 8;

const pause = () => new Promise(resolve => setTimeout(resolve, 50));

async function find(selector) {
  while (!document.querySelector(selector)) await pause();
  return document.querySelector(selector);
}

async function click(selector) {
  (await find(selector)).click();
  await pause();
}

async function tap(code) {
  for (const type of ["keydown", "keyup"]) {
    (await find("#ladder")).dispatchEvent(new KeyboardEvent(type, { code, bubbles: true }));
    await pause();
  }
}

// The first two tracks are what the player hears. Horns overlap there, so each direction that one
// sounds from also gets a track of its own, without the echo.
function tapEachHorn(tape) {
  const merger = new ChannelMergerNode(tape, { numberOfInputs: tracks });
  merger.connect(tape.destination);
  const directions = [];
  window.StereoPannerNode = class extends StereoPannerNode {
    constructor(context, options) {
      super(context, options);
      if (!directions.includes(options.pan)) directions.push(options.pan);
      this.connect(merger, 0, 2 + directions.indexOf(options.pan));
    }
  };
}

async function record(seconds, steps) {
  const tape = new OfflineAudioContext(tracks, seconds * rate, rate);
  const roll = tape.resume.bind(tape);
  tape.resume = async () => {};
  window.AudioContext = function () { return tape; };
  tapEachHorn(tape);

  // The tape stands still during the clicks, so a slow machine records the same sound.
  for (const [time, targets] of steps) {
    tape.suspend(time).then(async () => {
      for (const target of targets) await (target.startsWith("Key") ? tap : click)(target);
      roll();
    });
  }

  const sound = await tape.startRendering();
  const reader = new FileReader();
  reader.onload = () => { window.recording = reader.result.split(",")[1]; };
  reader.readAsDataURL(new Blob(Array.from({ length: tracks }, (_, i) => sound.getChannelData(i))));
}
