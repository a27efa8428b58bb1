// holds_still.py puts this in the page, with the clock of its animations stopped. It notes where
// things are, and runs each animation by hand, so that a slow machine can't miss a frame of it.
window.onlooker = {
  moves: {},
  spins: [],

  // Each place is a list of numbers, so a scrollbar shows as a narrower or shorter window.
  places() {
    const page = document.documentElement;
    const boxOf = ({ x, y, width, height }) => [x, y, width, height];
    return {
      window: [page.clientWidth, page.clientHeight, visualViewport.scale],
      scrolling: [page.scrollWidth, page.scrollHeight, scrollX, scrollY],
      piano: boxOf(document.querySelector("canvas").getBoundingClientRect()),
    };
  },

  start() {
    for (const animation of document.getAnimations()) animation.finish();
    this.first = this.places();
    this.moves = {};
    this.spins = [];
  },

  // Keeps the first move of each thing since the start.
  look() {
    for (const [name, place] of Object.entries(this.places())) {
      if (`${place}` !== `${this.first[name]}`) this.moves[name] ??= `${this.first[name]} to ${place}`;
    }
  },

  watchAnimations() {
    for (const animation of document.getAnimations()) {
      const { target } = animation.effect;
      const turns = new Set();
      for (let time = 0; time < animation.effect.getComputedTiming().endTime; time += 1000 / 60) {
        animation.currentTime = time;
        this.look();
        const { a, b } = new DOMMatrix(getComputedStyle(target).transform);
        turns.add(Math.atan2(b, a));
      }

      animation.finish();
      if (turns.size > 10) this.spins.push(target.closest("li").textContent);
    }

    this.look();
  },
};
