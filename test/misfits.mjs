// Finds the words that can't be read. These functions run in the page, so each stands alone.

// Has the page remember where the words of its latest picture are, in `window.lettering`.
export function followCanvas() {
  const pen = CanvasRenderingContext2D.prototype, { fillText, setTransform } = pen;
  pen.setTransform = function (...matrix) {
    window.lettering = [];
    setTransform.apply(this, matrix);
  };

  pen.fillText = function (text, x, y) {
    const size = this.measureText(text);
    const [left, top] = [x - size.actualBoundingBoxLeft, y - size.actualBoundingBoxAscent];
    const [right, bottom] = [x + size.actualBoundingBoxRight, y + size.actualBoundingBoxDescent];
    window.lettering.push({ text, left, top, right, bottom });
    fillText.call(this, text, x, y);
  };
}

export async function misfits() {
  for (let frame = 0; frame < 2; frame++) await new Promise(requestAnimationFrame);
  const faults = new Set();
  const dialog = document.querySelector("dialog"), root = dialog ?? document.querySelector(".page");
  const boxOf = element => element.getBoundingClientRect().toJSON();
  const isAcross = (box, outer) => outer.left - 0.5 <= box.left && box.right <= outer.right + 0.5;
  const isDown = (box, outer) => outer.top - 0.5 <= box.top && box.bottom <= outer.bottom + 0.5;
  const isInside = (box, outer) => isAcross(box, outer) && isDown(box, outer);
  const scrolls = element => getComputedStyle(element).overflowY === "auto";

  for (const box of document.querySelectorAll("html, main, dialog, :has(> table)")) {
    if (box.scrollWidth > box.clientWidth) faults.add(`<${box.localName}> scrolls sideways`);
  }

  // Each word has to be on one line, and inside all that holds it, unless it's scrolled away.
  const things = [], walker = document.createTreeWalker(root, NodeFilter.SHOW_TEXT);
  while (walker.nextNode()) {
    const node = walker.currentNode, parent = node.parentElement;
    if (parent.closest(".sr-only")) continue;
    for (const { 0: text, index } of node.data.matchAll(/\S+/g)) {
      const range = new Range();
      range.setStart(node, index);
      range.setEnd(node, index + text.length);
      if (range.getClientRects().length > 1) faults.add(`"${text}" is split`);

      // A line's box is taller than its letters. The slider's marks need a gap to be told apart.
      const { left, right, top, bottom, height } = boxOf(range), isMark = parent.closest(".marks");
      const [gap, slack] = [isMark ? 2 : 0, height / 5];
      const word = {
        text, parent, left: left - gap, right: right + gap, top: top + slack, bottom: bottom - slack
      };

      // The marks hang off the ends of the slider, so only the panel has to hold them.
      let holder = isMark ? parent.closest(".dock") : parent, isScrolledAway = false;
      for (; root.contains(holder); holder = holder.parentElement) {
        if (getComputedStyle(holder).display === "contents") continue;
        const isLevel = isDown(word, boxOf(holder));
        isScrolledAway ||= scrolls(holder) && !isLevel;
        const isWhole = isAcross(word, boxOf(holder)) && (isLevel || isScrolledAway);
        if (!isWhole) faults.add(`"${text}" is cut`);
      }

      if (!isScrolledAway) things.push(word);
    }
  }

  // The kitchen's and the close-up's words are moved and scaled, so only a graph's are placed.
  const canvas = document.querySelector("canvas"), picture = boxOf(canvas);
  if (!dialog && canvas.ariaLabel.startsWith("A graph")) {
    for (const { text, left, right, top, bottom } of window.lettering) {
      const { x, y } = picture;
      things.push({ text, left: x + left, right: x + right, top: y + top, bottom: y + bottom });
      if (!isInside(things.at(-1), picture)) faults.add(`"${text}" is cut`);
    }
  }

  for (const control of root.querySelectorAll("button, input, .bar")) {
    things.push({ text: control.innerText || control.localName, control, ...boxOf(control) });
  }

  for (const [index, one] of things.entries()) {
    for (const other of things.slice(index + 1)) {
      const across = Math.min(one.right, other.right) - Math.max(one.left, other.left);
      const down = Math.min(one.bottom, other.bottom) - Math.max(one.top, other.top);
      if (across > 0.5 && down > 0.5 && !other.control?.contains(one.parent)) {
        faults.add(`"${one.text}" and "${other.text}" overlap`);
      }
    }
  }

  const panel = dialog ?? document.querySelector(".dock"), edge = boxOf(panel);
  const padding = side => parseFloat(getComputedStyle(panel)[`padding${side}`]);
  const room = {
    left: edge.left + padding("Left"), right: edge.right - padding("Right"),
    top: edge.top + padding("Top"), bottom: edge.bottom - padding("Bottom"),
  };

  for (const button of panel.querySelectorAll("button")) {
    if (!isInside(boxOf(button), room)) faults.add(`"${button.innerText}" strays`);
  }

  for (const part of dialog?.querySelectorAll("h2, th, tbody tr:first-child") ?? []) {
    if (!isDown(boxOf(part), edge)) faults.add(`"${part.innerText}" is out of sight`);
  }

  return [...faults];
}
