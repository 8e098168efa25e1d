// Draws a game. Everything that stands on the ground goes on a layer of its own, whose outline then
// casts the shadows. Then the whole picture is tinted by the light that falls on it.
import browser
import gpu
import graphics { Fragment, Frame, RenderPass, Texture }
import shading { Camera2d, Rgba, Vec2, black, direction, smoothstep, srgb, transparent, white }
import ../garden/planting { Bed }
import ../garden/river { River }
import ../play/game { Game }
import ./figure { draw }
import ./ground
import ./light { Sky }
import ./looms
import ./paint
import ./pieces { Sprite }
import ./plants { Spray, Stone }
import ./pond_life
import ./presses { Socket }
import ./signs
import ./spools
import ./tracks { Hub, Plank }

// The parts of a garden that never move, which stay on the GPU.
pub type Scene {
  size: Vec2,
  lanterns: List<Vec2>,
  rivers: gpu.Buffer<River>,
  beds: gpu.Buffer<Bed>,
  stones: gpu.Buffer<Stone>,
  sprays: gpu.Buffer<Spray>,
  planks: gpu.Buffer<Plank>,
  raised_planks: gpu.Buffer<Plank>,
  hub_rims: gpu.Buffer<Hub>,
  hub_floors: gpu.Buffer<Hub>,
  sockets: gpu.Buffer<Socket>,
}

pub fn Scene.new(game: Game) -> Scene {
  garden = game.survey.garden
  planks = tracks.planks(garden)
  beds = planting.beds(garden)
  (sprays, stones) = plants.furnish(beds)
  woods = planting.woods(garden).flat_map(bed => plants.tree(bed, plants.wild_species(bed)))
  Scene {
    size: garden.size,
    lanterns: stones.filter(stone => stone.is_lantern).map(stone => stone.at),
    rivers: gpu.Buffer.of(garden.rivers),
    beds: gpu.Buffer.of(beds),
    stones: gpu.Buffer.of(stones),
    sprays: gpu.Buffer.of(woods + sprays),
    planks: gpu.Buffer.of(planks.filter(plank => not plank.is_raised)),
    raised_planks: gpu.Buffer.of(planks.filter(plank => plank.is_raised)),
    hub_rims: gpu.Buffer.of(tracks.hubs(game, false)),
    hub_floors: gpu.Buffer.of(tracks.hubs(game, true)),
    sockets: gpu.Buffer.of(presses.sockets(game)),
  }
}

pub fn Scene.draw(self, canvas: HTMLCanvasElement, game: Game, camera: Camera2d) {
  var frame = Frame.new(canvas)
  pixel_size = camera.size.y / F32(frame.height)
  (sky, sprites) = (Sky.at(game.seconds()), pieces.sprites(game))
  standing = frame.render_to_texture(frame.width, frame.height, transparent, (edit pass) => {
    pass.camera = camera
    @draw_plants(edit pass, sky.time, pixel_size)
    @draw_traffic(edit pass, sprites, pixel_size)
    draw_machines(edit pass, game, sky.time, pixel_size)
  })

  lighting = frame.render_to_texture(
    frame.width.ceil_div(3),
    frame.height.ceil_div(3),
    transparent,
    (edit pass) => {
      pass.camera = camera
      pass.fill(pixel => sky.light_at(pixel.position_2d()))
      draw(edit pass, gpu.Buffer.of(light.lamps(game, sky, @lanterns, sprites)), pixel_size)
    },
  )

  frame.render_to_screen(black, (edit pass) => {
    pass.camera = camera
    @draw_ground(edit pass, game, sky.time, pixel_size)
    pass.fill_with_alpha(
      :premultiplied,
      pixel => with_shadow(pixel, standing, camera, @rivers.items()),
    )
    pass.fill_with_alpha(:multiply, pixel => lighting.sample(pixel.uv).rgb().min(white).opaque())
    draw(edit pass, gpu.Buffer.of(light.sparks(game, sky, @lanterns, sprites)), pixel_size)
  })
}

fn Scene.draw_ground(self, edit pass: RenderPass, game: Game, time: F32, pixel_size: F32) {
  pass.fill(
    pixel => ground.color_at(
      pixel.position_2d(),
      @size,
      @rivers.items(),
      @beds.items(),
      time,
      pixel_size,
    )
  )
  draw(edit pass, gpu.Buffer.of(pond_life.koi(game.survey.garden, time)), pixel_size)
  draw(edit pass, gpu.Buffer.of(pond_life.floats(game.survey.garden, time)), pixel_size)
}

fn Scene.draw_plants(self, edit pass: RenderPass, time: F32, pixel_size: F32) {
  draw(edit pass, @stones, pixel_size)
  pass.draw_quads(
    @sprays,
    :premultiplied,
    spray => spray.swayed(time).quad(),
    (pixel, spray) => spray.swayed(time).color_at(pixel.position_2d(), pixel_size),
  )
}

fn Scene.draw_traffic(self, edit pass: RenderPass, sprites: [Sprite], pixel_size: F32) {
  draw(edit pass, @sockets, pixel_size)
  draw(edit pass, @hub_rims, pixel_size)
  draw(edit pass, @planks, pixel_size)
  draw(edit pass, @hub_floors, pixel_size)
  draw(edit pass, gpu.Buffer.of(sprites.filter(sprite => not sprite.is_raised)), pixel_size)
  draw(edit pass, @raised_planks, pixel_size)
  draw(edit pass, gpu.Buffer.of(sprites.filter(sprite => sprite.is_raised)), pixel_size)
}

fn draw_machines(edit pass: RenderPass, game: Game, time: F32, pixel_size: F32) {
  draw(edit pass, gpu.Buffer.of(signs.chevrons(game)), pixel_size)
  draw(edit pass, gpu.Buffer.of(signs.signs(game)), pixel_size)
  draw(edit pass, gpu.Buffer.of(spools.wheels(game)), pixel_size)
  draw(edit pass, gpu.Buffer.of(spools.coils(game)), pixel_size)
  draw(edit pass, gpu.Buffer.of(looms.looms(game, false)), pixel_size)
  draw(edit pass, gpu.Buffer.of(looms.stitches(game, time)), pixel_size)
  draw(edit pass, gpu.Buffer.of(looms.looms(game, true)), pixel_size)
  draw(edit pass, gpu.Buffer.of(presses.machines(game)), pixel_size)
}

// The water lies lower than the land, so shadows fall farther across it.
fn with_shadow(pixel: Fragment, standing: Texture, camera: Camera2d, rivers: [River]) -> Rgba {
  drop = 0.6 + smoothstep(0.5, -2.5, river.distance_to_water(rivers, pixel.position_2d())) * 1.3
  var shade: F32 = 0
  for k in 0..6 {
    toward = paint.sunward * (0.5 + F32(k) * 0.15) + direction(F32(k) * 2.4) * 0.22
    shade += standing.sample(pixel.uv + toward * drop / camera.size).a / 6
  }

  thing = standing.sample(pixel.uv)
  thing + srgb(0x1c2438).opaque() * (shade * 0.68 * (1 - thing.a))
}
