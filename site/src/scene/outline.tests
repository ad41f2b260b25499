import ../rules/atlas { Coast, Lake }

test "every lake is well inland" (lake: Lake) {
  expect km_inland(vec2(F32(lake.x), F32(lake.y)), edges()) > F32(lake.radius + 100)
}

test "every flock's coast is at the water's edge" (coast: Coast) {
  expect km_inland(vec2(F32(coast.x), F32(coast.y)), edges()).abs() < 40
}

test "the Great Australian Bight is sea" { expect km_inland(vec2(1800, 2800), edges()) < -300 }
