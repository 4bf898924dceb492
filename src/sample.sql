-- A small network in central Lisbon. The places are real, but the measurements and the hours are
-- made up, so nobody should travel by them.
insert into place (id, name) values
  (1, 'Rossio'),
  (2, 'Rua de Santa Justa'),
  (3, 'Largo do Carmo'),
  (4, 'Largo do Chiado'),
  (5, 'Rua do Crucifixo'),
  (6, 'Praça do Comércio'),
  (7, 'Rua dos Fanqueiros'),
  (8, 'Rua da Madalena'),
  (9, 'Largo Chão do Loureiro'),
  (10, 'Costa do Castelo');

insert into link
  (id, name, kind, from_place, to_place, minutes, slope_percent, curb_mm, width_mm)
values
  (1, 'Rua Áurea', 'sidewalk', 1, 2, 4, 1.0, 10, 2000),
  (2, 'Elevador de Santa Justa', 'elevator', 2, 3, 3, 0.0, 10, 1100),
  (3, 'Calçada do Carmo', 'sidewalk', 1, 3, 9, 14.0, 40, 900),
  (4, 'Rua da Assunção', 'sidewalk', 2, 5, 4, 1.5, 15, 1600),
  (5, 'Elevador dos Armazéns do Chiado', 'elevator', 5, 4, 6, 0.0, 0, 900),
  (6, 'Rua Serpa Pinto', 'ramp', 4, 3, 7, 5.5, 15, 1200),
  (7, 'Rua Augusta', 'sidewalk', 2, 6, 9, 1.0, 0, 4000),
  (8, 'Rua da Vitória', 'sidewalk', 5, 7, 5, 1.0, 15, 3000),
  (9, 'Rua da Alfândega', 'sidewalk', 6, 7, 8, 1.0, 60, 1400),
  (10, 'Elevador da Baixa', 'elevator', 7, 8, 2, 0.0, 0, 1100),
  (11, 'Largo Adelino Amaro da Costa', 'ramp', 8, 9, 4, 5.0, 10, 1300),
  (12, 'Elevador do Castelo', 'elevator', 9, 10, 3, 0.0, 0, 1100),
  (13, 'Calçada do Marquês de Tancos', 'sidewalk', 9, 10, 8, 16.0, 30, 800);

update link
set hours = jsonb_build_array(jsonb_build_object(
  'days', array['mon', 'tue', 'wed', 'thu', 'fri', 'sat', 'sun'], 'opens', opens, 'closes', closes))
from (
  values (2, '07:00', '23:00'), (5, '10:00', '22:00'), (10, '08:00', '21:00'), (12, '08:00', '21:00')
) as daily (link_id, opens, closes)
where link.id = daily.link_id;

alter sequence place_id_seq restart with 11;
alter sequence link_id_seq restart with 14
