// Paints the `prints` that bleed.stet gives, and writes what's wrong with them in the page.

// How far two paintings of the same thing may differ, out of 255. Gradients are dithered, and
// Chromium smooths an edge differently under another clip, even in the same file.
const dithering = 2
const smoothing = 48

// Paints a file with a whole number of pixels to a millimeter, so that two files' pixels line up.
async function paint(svg, scale) {
  const [size, ...centimeters] = svg.match(/width="([\d.]+)cm" height="([\d.]+)cm"/)
  const [width, height] = centimeters.map(side => Math.round(10 * side) * scale)
  const image = new Image()
  const sized = svg.replace(size, `width="${width}" height="${height}"`)
  await new Promise((resolve, reject) => {
    Object.assign(image, { onload: resolve, onerror: reject })
    image.src = "data:image/svg+xml," + encodeURIComponent(sized)
  })

  const canvas = new OffscreenCanvas(width, height).getContext("2d", { willReadFrequently: true })
  canvas.drawImage(image, 0, 0)
  const { data } = canvas.getImageData(0, 0, width, height)
  return { width, height, at: (x, y, channel) => data[4 * (y * width + x) + channel] }
}

function count(left, top, right, bottom, isCounted) {
  let found = 0
  for (let y = top; y < bottom; y++) for (let x = left; x < right; x++) if (isCounted(x, y)) found++
  return found
}

const isBlank = (picture, x, y) => picture.at(x, y, 3) !== 255

const distance = (one, x, y, other, across, down) =>
  Math.max(...[0, 1, 2].map(it => Math.abs(one.at(x, y, it) - other.at(x + across, y + down, it))))

const isOnEdge = (picture, x, y) => [-1, 0, 1].some(across =>
  [-1, 0, 1].some(down => distance(picture, x, y, picture, across, down) > dithering))

// Whether a pixel of `part` is unlike that of `whole`, where it lies at `left` and `top`.
function differs(part, x, y, whole, left, top) {
  const found = distance(part, x, y, whole, left, top)
  if (found <= dithering) return false
  return found > smoothing || !isOnEdge(part, x, y)
}

const isIn = (band, picture, x, y) => [0, 1, 2].every(it =>
  picture.at(x, y, it) >= Math.min(band.from[it], band.to[it]) - dithering
    && picture.at(x, y, it) <= Math.max(band.from[it], band.to[it]) + dithering)

async function faultsOf(print) {
  const faults = []
  const expectNone = (found, what) => { if (found > 0) faults.push(`${found} ${what}`) }
  const scale = print.scale
  const [plain, bled] = [await paint(print.plain, scale), await paint(print.bled, scale)]
  const { width, height } = bled, bleed = print.bleed * scale
  if (width !== plain.width + 2 * bleed || height !== plain.height + 2 * bleed) return ["wrong size"]

  expectNone(count(0, 0, width, height, (x, y) => isBlank(bled, x, y)), "blank pixels")

  // With no bleed, the picture is centered and may stop just short of the paper's edges.
  const [, top, across, down] = print.plain.match(/viewBox="(.*?)"/)[1].split(" ").map(Number)
  const zoom = Math.min(plain.width / across, plain.height / down)
  const [beside, above] = [(plain.width - across * zoom) / 2, (plain.height - down * zoom) / 2]
  const [inX, inY] = [beside, above].map(Math.ceil)
  expectNone(
    count(inX, inY, plain.width - inX, plain.height - inY, (x, y) => differs(plain, x, y, bled, bleed, bleed)),
    "pixels of the banner that the bleed changed",
  )

  const strays = (name, ...box) => count(...box, (x, y) => !isIn(print.bands[name], bled, x, y))
  expectNone(strays("sky", 0, 0, width, bleed), "pixels above that aren't sky")
  expectNone(strays("road", 0, height - bleed, width, height), "pixels below that aren't road")
  for (const name of ["town", "sidewalk", "road"]) {
    const y = Math.floor(bleed + above + (-top - print.bands[name].level) * zoom)
    for (const x of [0, width - bleed]) {
      expectNone(strays(name, x, y, x + bleed, y + 1), `pixels beside that aren't ${name}`)
    }
  }

  for (const { left, svg } of print.panels) {
    const panel = await paint(svg, scale)
    const isWrong = (x, y) => isBlank(panel, x, y) || differs(panel, x, y, bled, bleed + left * scale, 0)
    expectNone(count(0, 0, panel.width, height, isWrong), `wrong pixels in the panel from ${left} mm`)
  }

  return faults
}

async function report() {
  const faults = []
  for (const print of prints) faults.push(...(await faultsOf(print)).map(it => `${print.name}: ${it}`))
  return [`${prints.length} prints, ${faults.length} faults`, ...faults].join("\n")
}

report().catch(String).then(text => { document.body.textContent = text })
