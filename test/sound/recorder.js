// Runs inside the built page. It gives the synthesizer a context that records in place of playing,
// wins the third evening, and sends back the samples.
const rate = 22050;
const tape = new OfflineAudioContext(2, 26 * rate, rate);
tape.resume = async () => {};
window.AudioContext = function () { return tape; };

const pause = () => new Promise(resolve => setTimeout(resolve, 50));

async function click(selector) {
  while (!document.querySelector(selector)) await pause();
  document.querySelector(selector).click();
  await pause();
}

async function record() {
  for (const harmonic of [4, 11, 5]) await click(`[aria-label="Blow harmonic ${harmonic}"]`);
  await click("button.primary:enabled");
  const sound = await tape.startRendering();
  await fetch("/recording", { method: "POST", body: sound.getChannelData(0) });
}

record();
