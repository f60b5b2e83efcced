# Tracking Numbers Used Again

A parcel tracking service, on Postgres, that gives late and undated scans to the right shipment when a tracking number has been used more than once.
