# Well Plate Mapper

An HTTP service that lays out a manifest's samples on 96-well plates. So far it keeps the manifest
that a technician uploads to `PUT /runs/NAME`.
