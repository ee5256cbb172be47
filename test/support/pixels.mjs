// What's really on the screen. A color is written as "#rrggbb".

function luminance(color) {
  const [red, green, blue] = [1, 3, 5].map((at) => {
    const level = parseInt(color.slice(at, at + 2), 16) / 255;
    return level <= 0.04045 ? level / 12.92 : ((level + 0.055) / 1.055) ** 2.4;
  });
  return 0.2126 * red + 0.7152 * green + 0.0722 * blue;
}

// WCAG's ratio, from 1 to 21, between the lightest and the darkest of these.
export function contrast(...colors) {
  const levels = colors.map(luminance);
  return (Math.max(...levels) + 0.05) / (Math.min(...levels) + 0.05);
}

export async function photograph(tab) {
  const { data } = await tab.send("Page.captureScreenshot");
  const { width, encoded } = await tab.run(async (png) => {
    const bitmap = await createImageBitmap(new Blob([Uint8Array.fromBase64(png)]));
    const pen = new OffscreenCanvas(bitmap.width, bitmap.height).getContext("2d");
    pen.drawImage(bitmap, 0, 0);
    const pixels = pen.getImageData(0, 0, bitmap.width, bitmap.height).data;
    return { width: bitmap.width, encoded: new Uint8Array(pixels.buffer).toBase64() };
  }, data);
  const pixels = Buffer.from(encoded, "base64");

  // The color of each pixel in a box.
  const colors = (box) => {
    const found = [];
    for (let y = Math.ceil(box.top); y < Math.floor(box.bottom); y++) {
      for (let x = Math.ceil(box.left); x < Math.floor(box.right); x++) {
        const at = (y * width + x) * 4;
        found.push(`#${pixels.toString("hex", at, at + 3)}`);
      }
    }

    return found;
  };

  return {
    colors,
    count: (box, color) => colors(box).filter((one) => one === color).length,
    contrastIn: (box) => contrast(...new Set(colors(box))),
    mainColor: (box) => {
      const groups = Map.groupBy(colors(box), (color) => color);
      return [...groups.values()].sort((a, b) => b.length - a.length)[0][0];
    },
  };
}
