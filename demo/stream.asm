# Part of a streaming service. demo/stream.samples was taken from a simulated run of it.

fn send_chunk
  load r1, [r0]          # the viewer's session
  cmp r1, 0
  branch r1, expired
lookup:
  load r2, [r1]
  mask r3, r2, 255
  load r4, [r3]
  branch r4, hit
miss:
  mov r0, r2
  call fetch_chunk
  store r0, [r3]
hit:
  div r5, r4, r6         # the packets in this chunk
packet:
  load r7, [r4]
  xor r7, r7, r8
  store r7, [r9]
  sub r5, r5, 1
  branch r5, packet
done:
  ret
expired:
  call close_session
  ret

fn pick_bitrate
  load r1, [r0]
  mul r2, r1, 7
  shift r2, r2, 3
  switch r2, low, medium, high
low:
  div r3, r2, r4
  jump chosen
medium:
  mov r3, 3000
  jump chosen
high:
  mov r3, 8000
chosen:
  store r3, [r0]
  ret

fn close_session
  store r1, [r0]
  ret
