# Command Queue Depth Autotuner

A proxy that finds how many commands to keep outstanding at a storage device. SPEC.md describes it.
