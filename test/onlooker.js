// onlooker.py puts this in the page, with the clock of its animations stopped. It notes where
// things are, and runs each animation by hand, so that a slow machine can't miss a frame of it.
window.onlooker = {
  // A scrollbar shows as a narrower or shorter window.
  places() {
    const page = document.documentElement;
    const places = {
      window: `${[page.clientWidth, page.clientHeight, visualViewport.scale]}`,
      scrolling: `${[page.scrollWidth, page.scrollHeight, scrollX, scrollY]}`,
    };

    const note = (name, part) => {
      const { x, y, width, height } = part.getBoundingClientRect();
      if (width > 0) places[name] = `${[x, y, width, height]}`;
    };

    // Words are named by what they say, so a new status line or figure isn't taken for a move.
    const words = new Range();
    const visit = (name, node) => {
      if (node instanceof Text) {
        words.selectNode(node);
        note(`${name} "${node.data}"`, words);
      } else if (node instanceof Element && !node.matches(".earned svg, svg *")) {
        if (node.role !== "status") note(name, node);
        node.childNodes.forEach((child, at) => visit(`${name} ${child.localName ?? ""}${at}`, child));
      }
    };

    visit("main", document.querySelector("main"));
    return places;
  },

  start() {
    for (const animation of document.getAnimations()) animation.finish();
    this.first = this.places();
    this.moves = {};
    this.spins = [];
  },

  // Keeps the first move of each thing since the start.
  look() {
    for (const [name, place] of Object.entries(this.places())) {
      const first = this.first[name] ?? place;
      if (place !== first) this.moves[name] ??= `${first} to ${place}`;
    }
  },

  watchAnimations() {
    for (const animation of document.getAnimations()) {
      const star = animation.effect.target;
      if (star.matches(".stars *")) this.watchSpin(star, animation);
      else this.step(animation, () => {});
    }

    this.look();
  },

  step(animation, onFrame) {
    for (let time = 0; time < animation.effect.getComputedTiming().endTime; time += 1000 / 60) {
      animation.currentTime = time;
      this.look();
      onFrame();
    }

    animation.finish();
  },

  // A spin counts only if the star turns smoothly, and nothing but the window's edge cuts it off.
  watchSpin(star, animation) {
    const turns = new Set();
    let isWhole = true;
    this.step(animation, () => {
      const { a, b } = new DOMMatrix(getComputedStyle(star).transform);
      const { x, y, width, height } = star.getBoundingClientRect();
      const reach = 0.4 * star.clientWidth * Math.hypot(a, b);
      turns.add(Math.atan2(b, a));
      for (const [across, down] of [[-reach, 0], [reach, 0], [0, -reach], [0, reach]]) {
        const parts = document.elementsFromPoint(x + width / 2 + across, y + height / 2 + down);
        if (parts.length > 0 && !parts.includes(star)) isWhole = false;
      }
    });

    if (turns.size > 10 && isWhole) this.spins.push(star.closest("li").textContent);
  },

  // A game takes too long to play in every window. So each frame that earns a star or opens the
  // report leaves a copy of the page from before it and after, to be shown again in any window.
  rewards: [],

  async playFrame() {
    const copy = () => document.querySelector("main").cloneNode(true);
    const count = (page) => page.querySelectorAll(".earned, .report").length;
    const before = copy();
    const keys = await ear.frame();
    if (count(document) > count(before)) this.rewards.push({ before, after: copy() });
    this.watchAnimations();
    return keys;
  },

  replayRewards(scroll) {
    return this.rewards.map(({ before, after }) => {
      document.querySelector("main").replaceWith(before);
      scrollTo({ top: scroll, behavior: "instant" });
      this.start();
      before.replaceWith(after);

      // A copy of a dialog isn't modal.
      after.querySelector(".report")?.close();
      after.querySelector(".report")?.showModal();

      // The stars that were earned already would spin again, just for being copies.
      before.querySelectorAll(".stars li").forEach((star, at) => {
        if (!star.matches(".earned")) return;
        const spins = after.querySelectorAll(".stars li")[at].getAnimations({ subtree: true });
        for (const spin of spins) spin.finish();
      });

      this.watchAnimations();
      return { spins: this.spins, moves: this.moves };
    });
  },
};
