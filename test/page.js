// What the scripts share inside the page. chromium.py puts this ahead of the page's own script.
//
// Its clicks and keys are made up, for a script that plays thousands of notes or holds the audio's
// clock. Those of chromium.py come through the browser, as a player's do.

// When each sound started.
window.started = [];
const startSound = AudioBufferSourceNode.prototype.start;
AudioBufferSourceNode.prototype.start = function (...times) {
  started.push(performance.now());
  startSound.call(this, ...times);
};

// A file that's saved ends up in `download`, and not on the disk.
URL.createObjectURL = file => (window.download = file, "#");
HTMLAnchorElement.prototype.click = () => {};

// This lets the page's tasks run, and `settle` also lets it draw.
const letTasksRun = () => Promise.resolve();
const settle = () => new Promise(done => setTimeout(done));

function button(label) {
  return [...document.querySelectorAll("button")].find(it => (it.ariaLabel ?? it.textContent.trim()) === label);
}

async function click(label) {
  button(label).click();
  await settle();
}

function key(type, code, wait = settle) {
  document.getElementById("instrument").dispatchEvent(new KeyboardEvent(type, { code, bubbles: true }));
  return wait();
}

async function press(code, wait = settle) {
  await key("keydown", code, wait);
  await key("keyup", code, wait);
}
