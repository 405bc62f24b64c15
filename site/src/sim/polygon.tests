import shading { vec2 }

const brick = [vec2(0, 0), vec2(4, 0), vec2(4, 2), vec2(0, 2)]

expect area(brick) == 8.0
expect perimeter(brick) == 12.0
expect sides(brick).map(side => side.depth_of(vec2(1, 0.5))) == [0.5, 3.0, 1.5, 1.0]
expect area(clip(brick, HalfPlane.through(vec2(3, 0), vec2(1, 0)))) == 2.0
expect spaced_points(brick, 4) == [vec2(0, 0), vec2(3, 0), vec2(4, 2), vec2(1, 2)]
