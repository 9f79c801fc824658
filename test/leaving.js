// leaving.py puts this ahead of the page's own script. `loudest` is the most that has reached the
// loudspeaker since the page was last shown.
const connect = AudioNode.prototype.connect;
AudioNode.prototype.connect = function (next) {
  if (next === this.context.destination) connect.call(this, window.ear ??= this.context.createAnalyser());
  return connect.call(this, next);
};

addEventListener("pageshow", event => {
  window.wasCached = event.persisted;
  window.loudest = 0;
  window.shownAt = window.ear?.context.currentTime;
  started.length = 0;
});

setInterval(() => {
  const samples = new Float32Array(2048);

  // Until then, it still holds samples from before the page was left.
  if (window.ear?.context.currentTime > (shownAt ?? 0) + 0.1) ear.getFloatTimeDomainData(samples);
  window.loudest = Math.max(window.loudest, ...samples);
}, 20);
