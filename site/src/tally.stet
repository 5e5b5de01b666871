// Counts the heads of remembered moments. There are thousands, so the page runs this as Wasm.
import ./scene { Scene }

export fn count_heads(scene: Scene) -> Int { scene.heads().size }
