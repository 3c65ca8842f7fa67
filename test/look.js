// Runs inside a picture, for look.py. It tells what can be seen by comparing screenshots, each of
// which leaves some things out.
const picture = document.documentElement;
const leftOut = picture.appendChild(document.createElementNS(picture.namespaceURI, "style"));
const shots = {};

const all = (parent, selector) => [...parent.querySelectorAll(selector)];
const boxOf = (element) => element.getBoundingClientRect();

// Whether the box reaches into the pixel whose top left corner is at x and y.
const touches = (box, x, y) => box.left < x + 1 && x < box.right && box.top < y + 1 && y < box.bottom;
const isCenteredIn = (box, outer) => touches(outer, box.x + box.width / 2, box.y + box.height / 2);

function seek(share) {
  picture.pauseAnimations();
  picture.setCurrentTime(share * picture.querySelector("[dur]").getSimpleDuration());
}

async function keep(name, base64) {
  const png = await (await fetch("data:image/png;base64," + base64)).blob();
  const bitmap = await createImageBitmap(png);
  const canvas = new OffscreenCanvas(bitmap.width, bitmap.height).getContext("2d");
  canvas.drawImage(bitmap, 0, 0);
  shots[name] = canvas.getImageData(0, 0, bitmap.width, bitmap.height);
}

function countPixels(box, test) {
  const { width, height } = shots.whole;
  let count = 0;
  for (let y = Math.max(0, Math.floor(box.top)); y < Math.min(height, box.bottom); y++) {
    for (let x = Math.max(0, Math.floor(box.left)); x < Math.min(width, box.right); x++) {
      if (test(4 * (y * width + x), x, y)) count++;
    }
  }
  return count;
}

// How far a pixel of this screenshot is from the whole picture's, from 0 to 255.
function change({ data }, at) {
  const gap = (color) => Math.abs(data[at + color] - shots.whole.data[at + color]);
  return Math.max(gap(0), gap(1), gap(2));
}

const isInk = (at) => change(shots.wordless, at) > 64;
const isSolid = (at) => shots.suitcases.data[at + 3] == 255;
const isLegible = (text) => countPixels(boxOf(text), isInk) >= 3 * text.textContent.length;
const read = (texts) => texts.filter(isLegible).map((text) => text.textContent);

// The symbols that the reels have brought in front of their backing, from left to right.
function inWindow(backing) {
  return all(backing.parentNode, ".reel text")
    .map((text) => ({ text, box: boxOf(text) }))
    .filter(({ box }) => isCenteredIn(box, boxOf(backing)))
    .sort((one, other) => one.box.x - other.box.x)
    .map(({ text }) => text);
}

function lookAtSuitcase(group, floor) {
  const box = boxOf(group);
  const { e: left, f: top } = group.getScreenCTM();
  const texts = all(group, "text");
  const isOverprinted = (text) =>
    texts.some((other) => other != text && isCenteredIn(boxOf(text), boxOf(other)));
  return {
    position: [left - floor.e, top - floor.f],
    extent: [box.left - left, box.top - top, box.right - left, box.bottom - top],
    solid: countPixels(box, isSolid),
    covered: countPixels(box, (at) => isSolid(at) && change(shots.suitcases, at) > 8),
    is_lit: countPixels(box, (at) => change(shots.unlit, at) > 64) > 100,
    words: read(texts.filter((text) => !isOverprinted(text))),
  };
}

function lookAtLane(lane) {
  const floor = lane.querySelector(".floor").getScreenCTM();
  const reading = (selector) => read(all(lane, selector).flatMap(inWindow)).join("");
  return {
    suitcases: all(lane, ".suitcase").map((group) => lookAtSuitcase(group, floor)),
    comparisons: reading(".comparisons > rect"),
    moves: reading(".moves > rect"),
    sign: reading(".scale > circle"),
    result: read(all(lane, ".result text")),
  };
}

function look() {
  const shown = all(picture, "text:not(.reel *)")
    .concat(all(picture, ".counter > rect, .scale > circle").flatMap(inWindow))
    .map(boxOf);
  const isStray = (at, x, y) => isInk(at) && !shown.some((box) => touches(box, x, y));
  const captions = all(picture, "text:not(.reel *, .result *, .suitcase *)");
  return {
    lanes: all(picture, ".lane").map(lookAtLane),
    illegible: captions.filter((text) => !isLegible(text)).map((text) => text.textContent),
    stray_ink: countPixels(boxOf(picture), isStray),
  };
}
