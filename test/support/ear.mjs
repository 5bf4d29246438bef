// Listens to whatever the page connects to the loudspeakers.

// This runs in the page. It copies the left and right channels to two analysers.
export function tapTheLoudspeakers() {
  const connect = AudioNode.prototype.connect
  AudioNode.prototype.connect = function (target, ...rest) {
    if (target instanceof AudioDestinationNode) {
      window.tap ??= makeTap(target.context)
      connect.call(this, tap.splitter)
    }

    return connect.call(this, target, ...rest)
  }

  function makeTap(context) {
    const splitter = new ChannelSplitterNode(context, { numberOfOutputs: 2 })
    const ears = [0, 1].map(channel =>
      splitter.connect(new AnalyserNode(context, { fftSize: 32768 }), channel))
    return { context, splitter, ears }
  }
}

// Returns the latest two thirds of a second or so for each ear, or nothing if no sound is running.
export async function listen(page) {
  const ears = await page.run(() => {
    if (window.tap?.context.state !== "running") return []
    return tap.ears.map(ear => {
      const samples = new Float32Array(ear.fftSize)
      ear.getFloatTimeDomainData(samples)
      return { samples: [...samples], rate: tap.context.sampleRate }
    })
  })
  return ears.map(({ samples, rate }) => new Recording(samples, rate))
}

// Returns the strongest burst of one frequency in either ear, over the next second and a half.
export async function loudestBurst(page, hertz) {
  let loudest = 0
  for (const until = Date.now() + 1500; Date.now() < until;) {
    for (const heard of await listen(page)) loudest = Math.max(loudest, heard.burst(hertz))
  }

  return loudest
}

class Recording {
  constructor(samples, rate) {
    this.samples = samples
    this.rate = rate
    this.peak = samples.reduce((peak, sample) => Math.max(peak, Math.abs(sample)), 0)
    this.windowed = samples.map((it, i) => it * (1 - Math.cos(2 * Math.PI * i / samples.length)))
  }

  // Returns the amplitude of one frequency.
  strength(hertz) {
    let x = 0, y = 0
    this.windowed.forEach((sample, i) => {
      x += sample * Math.cos(2 * Math.PI * hertz * i / this.rate)
      y += sample * Math.sin(2 * Math.PI * hertz * i / this.rate)
    })
    return 2 * Math.hypot(x, y) / this.windowed.length
  }

  // Returns its greatest amplitude over any twentieth of a second or so.
  burst(hertz) {
    let loudest = 0
    for (let from = 0; from + 2048 <= this.samples.length; from += 512) {
      const part = new Recording(this.samples.slice(from, from + 2048), this.rate)
      loudest = Math.max(loudest, part.strength(hertz))
    }

    return loudest
  }

  // A note is a peak of at least this amplitude, within half a hertz of the frequency.
  hasNote(hertz, amplitude) {
    const neighbors = [hertz - 1, hertz + 1].map(other => this.strength(other))
    return this.strength(hertz) > Math.max(amplitude, ...neighbors)
  }
}
